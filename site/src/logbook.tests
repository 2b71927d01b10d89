import ./doodles { hook }
import ./friends { hook_answered }
import ./score { Kind }

fn names(book: Logbook) -> List<Text> { book.people.map(person => person.name) }

fn three() -> Logbook {
  var book = Logbook(1)
  book.join("Éva", 2)
  book.join("Bo", 3)
  book
}

test "joining under a name that's here already takes that person's turn" {
  var book = three()
  book.join("éva", 4)
  expect names(book) == ["You", "Éva", "Bo"] and book.player().seed == 2
}

test "nobody can take another's name, but they can respell their own" {
  var book = three()
  book.rename("Bo", "YOU")
  expect book.player().name == "Bo"
  book.rename("Bo", "BO")
  expect names(book) == ["You", "Éva", "BO"]
}

test "removing someone else doesn't change whose turn it is" {
  var book = three()
  book.choose("Éva")
  book.remove(each("You", "Bo"), 9)
  expect book.player().name == "Éva" and book.people.size == 2
}

test "there's always someone to play" {
  var book = three()
  for name in ["Bo", "You", "Éva", "Éva"] { book.remove(name, 9) }
  expect book == Logbook(9)
}

test "a match is removed only for the player who asked, and only on their turn" {
  var book = three()
  link = hook_answered("Cy", :ribbon, 540)
  for name in ["Éva", "Bo"] {
    book.choose(name)
    book.visit(name, hook().id(), link.card.guesses[0], 0)
    book.add_friend(name, link)
  }

  book.remove_match("Éva", link.rivers.id())
  expect book.people.map(person => person.matches.size) == [0, 1, 1]
  book.remove_match("Bo", link.rivers.id())
  expect book.people.map(person => person.matches.size) == [0, 1, 0]
}

test "a guess at a journey that isn't on Play counts in a match, but not on Play" {
  var book = Logbook(5)
  guess = Guess { kind: :ribbon, given: 900, actual: 1000 }
  book.answer("You", :on_play, 6, 0, guess, 700)
  expect book == Logbook(5)
  book.answer("You", :in_match, 6, 0, guess, 700)
  expect book.player().progress_on(6).guesses == [guess]
  expect book.player().on_play().guesses.is_empty()
}

// Each of two tabs acts on the logbook as it last saw it, which may be long out of date.
type Tab = left | right
type Who = you | ann
type Scrawl = loop_the_loop | zigzag
type Move = answer(Kind) | visit(Scrawl, Kind) | go_on | set_out | join(Who) | refresh | hurry

// Every guess that has counted, in order. `place` names a scribble, or a journey's round.
data Entry { name: Text, place: Text, guess: Guess }

fn Entry.is_at(self, name: Str, place: Str) -> Bool { @name == name and @place == place }

test "with two tabs, each player's first guess at a river counts once" (moves: List<(Tab, Move)>) {
  var book = Logbook(0), seen = [Logbook(0), Logbook(0)], entries = List<Entry>()
  for step, (tab, move) in moves {
    shown = copy seen[Int(tab)].player()
    is_their_turn = shown.name == book.player().name
    var tried: Entry? = none
    match move {
      :answer(kind) => {
        guess = Guess { kind, given: 1 + step % 999, actual: 1000 }
        place = "{shown.seed}/{shown.on_play().round}"
        if not shown.on_play().is_finished() { tried = Entry { name: shown.name, place, guess } }
        book.answer(shown.name, :on_play, shown.seed, shown.on_play().round, guess, 700)
      }
      :visit(scrawl, kind) => {
        guess = Guess { kind, given: 1 + step % 999, actual: 1000 }
        tried = Entry { name: shown.name, place: scrawl.name, guess }
        book.visit(shown.name, scrawl.name, guess, 700)
      }
      :go_on => book.go_on(shown.name, :on_play, shown.seed)
      :set_out => book.set_out(shown.name, step + 1)
      :join(who) => book.join(if who == :you { "you" } else { "Ann" }, step + 1)
      :refresh => {}
      // Single moves would seldom get to the end of a journey.
      :hurry => for _ in 0..6 {
        now = copy book.player()
        round = now.on_play().round
        guess = Guess { kind: :ribbon, given: 900 + round, actual: 1000 }
        if now.on_play().guesses.size == round < 10 {
          entries.push(Entry { name: now.name, place: "{now.seed}/{round}", guess })
        }

        book.answer(now.name, :on_play, now.seed, round, guess, 700)
        book.go_on(now.name, :on_play, now.seed)
      }
    }

    if is_their_turn and tried is some(entry) {
      if not entries.any(other => other.is_at(entry.name, entry.place)) { entries.push(entry) }
    }

    seen[Int(tab)] = book
    for person in book.people { expect_entries(person, entries) }
  }
}

fn expect_entries(person: Person, entries: [Entry]) {
  own = entries.filter(entry => entry.name == person.name)
  ribbons = own.filter(entry => entry.guess.kind == :ribbon)
  journey = own.filter(entry => entry.place.starts_with("{person.seed}/"))
  expect person.sightings.map(seen => seen.given) == ribbons.map(entry => entry.guess.given)
  expect person.on_play().guesses == journey.map(entry => entry.guess)
  for scrawl in Scrawl.all {
    expect person.visits.get(scrawl.name)
      == own.first_where(entry => entry.place == scrawl.name).map(entry => entry.guess)
  }
}
