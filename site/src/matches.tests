import ./doodles { straight }
import ./line
import ./logbooks { travel }
import ./person { News, Person }

fn ribbon(given: line.Length) -> Guess { Guess { kind: :ribbon, given, actual: 1000 } }

// The link of someone whose own journey has the seed `own`, and who has played journey 5.
fn link_from(name: Name, own: Int, given: line.Length) -> Link {
  var person = Person(name, own)
  travel(edit person, 5, ribbon(given))
  person.link(:journey(5)) else panic("they have finished")
}

fn friends(person: Person) -> List<(Text, Int)> {
  person.matches.values()
    .flat_map(kept => kept.friends.map(card => (card.name, card.guesses[0].given)))
}

test "there's no link without a name and a guess at every river" {
  var person = Person(each("You", "YOU"), 5)
  travel(edit person, 5, ribbon(900))
  expect person.link(:journey(5)) is none
  person.rename("Ann")
  travel(edit person, 6, ribbon(900), rounds: 9)
  expect person.link(:journey(5)) is not none and person.link(:journey(6)) is none
}

test "a link is kept only from the first guess, and the first under a name stands" {
  var ann = Person("Ann", each(1, 5))
  ann.add_friend(link_from("Dee", 2, 700))
  expect ann.matches.is_empty()
  travel(edit ann, 5, ribbon(1000), rounds: 1)
  for link in [link_from("Éva", 3, 900), link_from("Cy", 4, 800), link_from("ÉVA", 6, 950)] {
    ann.add_friend(link)
  }

  expect friends(ann) == [("Éva", 900), ("Cy", 800)]
  expect ann.news_in(link_from("éva", 3, 900)) == News.repeat
  expect ann.news_in(link_from("éva", 3, 950)) == News.clash
}

test "a player's own link adds nobody, but a namesake's does, even with the same guesses" {
  var ann = Person("Ann", 5)
  travel(edit ann, 5, ribbon(1000))
  own = ann.link(:journey(5)) else panic("she has finished")
  ann.set_out(6)
  ann.rename("Anna")
  ann.add_friend(own)
  expect ann.matches.is_empty()
  ann.add_friend(link_from("Anna", 7, 1000))
  expect friends(ann) == [("Anna", 1000)]
}

test "a scribble under another name is the same match, which is saved and read back" {
  var ann = Person("Ann", 5)
  for name in ["Bob", "Cy"] {
    scribble = straight(1000.0, name: Name(name))
    var friend = Person(Name(name), 6)
    friend.visit(scribble.id(), ribbon(900), 0)
    ann.visit(scribble.id(), ribbon(1000), 0)
    ann.add_friend(friend.link(:scribble(scribble)) else panic("they have guessed"))
  }

  expect ann.matches.size == 1 and friends(ann) == [("Bob", 900), ("Cy", 900)]
  travel(edit ann, 8, ribbon(900), rounds: 2)
  expect json.try_decode<Person>(json.encode(ann)) == ann
}

test "a link brings a removed match back with only its own friend, and with no second guess" {
  var ann = Person("Ann", each(1, 5))
  travel(edit ann, 5, ribbon(1000), rounds: 3)
  unmatched = copy ann
  ann.add_friend(link_from("Bob", 3, 900))
  ann.add_friend(link_from("Cy", 4, 800))
  ann.remove_match("journey-5")
  expect json.encode(ann)
    == json.encode(unmatched).replace(`"removals":{}`, `"removals":{"journey-5":1}`)
  ann.add_friend(link_from("Cy", 4, 800))
  travel(edit ann, 5, ribbon(700), rounds: 1)
  expect friends(ann) == [("Cy", 800)] and ann.progress_on(5) == unmatched.progress_on(5)
}

type Who = bob | loud_bob | cy | own
type Journey = first | second | third

type Step =
  | open(Who, Journey, is_exact: Bool)
  | guess(Journey)
  | go_on(Journey)
  | finish
  | set_out
  | remove(Journey)

// The model is just lists of what has counted, in order.
test "in any order of links and moves, first guesses and first results stand" (steps: List<Step>) {
  var ann = Person("Ann", 0)
  var guessed = List<(Int, Guess)>(), heard = List<(Int, Name, line.Length)>()
  for at, step in steps {
    mine = ribbon(1 + at % 800)
    match step {
      :open(:own, journey, _) => ann.add_friend(ann.link(:journey(Int(journey))) else continue)
      :open(who, journey, is_exact) => {
        seed = Int(journey)
        given: line.Length = if is_exact { 1000 } else { 900 }
        name: Name = if who == :cy { "Cy" } else if who == :bob { "Bob" } else { "BOB" }
        card = Scorecard { name, shortening: none, guesses: List.filled(10, ribbon(given)) }
        ann.add_friend(Link { rivers: :journey(seed), sender: 99, card })
        is_new = not heard.any(one => one.0 == seed and one.1.lower_ascii() == name.lower_ascii())
        if is_new and guessed.any(one => one.0 == seed) { heard.push((seed, name, given)) }
      }
      :guess(journey) => try_guess(edit ann, edit guessed, Int(journey), mine)
      :go_on(journey) => ann.go_on(Int(journey))
      :finish => for _ in 0..10 {
        try_guess(edit ann, edit guessed, copy ann.seed, mine)
        ann.go_on(ann.seed)
      }
      :set_out => ann.set_out(at % 3)
      :remove(journey) => {
        ann.remove_match("journey-{Int(journey)}")
        heard.retain(one => one.0 != Int(journey))
      }
    }

    expect ann.sightings.map(seen => seen.given) == guessed.map(one => one.1.given)
    firsts = heard.filter(one => heard.first_where(other => other.0 == one.0) == one)
    expect ann.matches.keys() == firsts.map(one => "journey-{one.0}")
    for seed in 0..3 {
      expect ann.progress_on(seed).guesses == guessed.filter(one => one.0 == seed).map(one => one.1)
      expect ann.friends_in("journey-{seed}").map(card => (seed, card.name, card.guesses[0].given))
        == heard.filter(one => one.0 == seed)
    }
  }
}

fn try_guess(edit person: Person, edit guessed: List<(Int, Guess)>, seed: Int, guess: Guess) {
  round = person.progress_on(seed).round
  if round < 10 and guessed.count(one => one.0 == seed) == round { guessed.push((seed, guess)) }
  person.answer(seed, round, guess, 700)
}
