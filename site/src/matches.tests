import ./person { News, Person }
import ./point { Point }
import ./line

fn ribbon(given: line.Length) -> Guess { Guess { kind: :ribbon, given, actual: 1000 } }

fn play(edit person: Person, seed: Int, given: line.Length, rounds: Int = 10) {
  for round in 0..rounds {
    person.answer_match(seed, round, ribbon(given), 700)
    person.go_on_in_match(seed)
  }
}

// The link of someone whose own journey has the seed `own`, and who has played journey 5.
fn link_from(name: Name, own: Int, given: line.Length) -> Link {
  var person = Person(name, own)
  play(edit person, 5, given)
  person.link(:journey(5)) else panic("they have finished")
}

fn friends(person: Person) -> List<(Text, Int)> {
  person.matches.values()
    .flat_map(kept => kept.friends.map(card => (card.name, card.guesses[0].given)))
}

test "there's no link without a name and a guess at every river" {
  var person = Person(each("You", "YOU"), 5)
  play(edit person, 5, 900)
  expect person.link(:journey(5)) is none
  person.rename("Ann")
  play(edit person, 6, 900, rounds: 9)
  expect person.link(:journey(5)) is not none and person.link(:journey(6)) is none
}

test "a link is kept only from the first guess, and the first under a name stands" {
  var ann = Person("Ann", each(1, 5))
  ann.hear(link_from("Dee", 2, 700))
  expect ann.matches.is_empty()
  play(edit ann, 5, 1000, rounds: 1)
  for link in [link_from("Éva", 3, 900), link_from("Cy", 4, 800), link_from("ÉVA", 6, 950)] {
    ann.hear(link)
  }

  expect friends(ann) == [("Éva", 900), ("Cy", 800)]
  expect ann.news_in(link_from("éva", 3, 900)) == News.repeat
  expect ann.news_in(link_from("éva", 3, 950)) == News.clash
}

test "a player's own link adds nobody, but a namesake's does, even with the same guesses" {
  var ann = Person("Ann", 5)
  play(edit ann, 5, 1000)
  own = ann.link(:journey(5)) else panic("she has finished")
  ann.set_out(6)
  ann.rename("Anna")
  ann.hear(own)
  expect ann.matches.is_empty()
  ann.hear(link_from("Anna", 7, 1000))
  expect friends(ann) == [("Anna", 1000)]
}

test "a scribble under another name is the same match, which is saved and read back" {
  var ann = Person("Ann", 5)
  for name in ["Bob", "Cy"] {
    scribble = Scribble.traced(Name(name), [Point {}, Point { x: 1000.0 }])
    var friend = Person(Name(name), 6)
    friend.visit(scribble.id(), ribbon(900), 0)
    ann.visit(scribble.id(), ribbon(1000), 0)
    ann.hear(friend.link(:scribble(scribble)) else panic("they have guessed"))
  }

  expect ann.matches.size == 1 and friends(ann) == [("Bob", 900), ("Cy", 900)]
  play(edit ann, 8, 900, rounds: 2)
  expect json.try_decode<Person>(json.encode(ann)) == ann
}
