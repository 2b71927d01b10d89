// Helpers that make up players and logbooks, without a page.
import json
import ./journey { round_count }
import ./logbook { Logbook }
import ./person { Name, Person }
import ./score { Guess }

// Makes the same guess in each of a journey's first rounds, and goes on from it.
pub fn travel(edit person: Person, seed: Int, guess: Guess, rounds: Int = round_count) {
  for round in 0..rounds {
    person.answer(seed, round, guess, 700)
    person.go_on(seed)
  }
}

pub fn logbook_of(name: Name, seed: Int) -> Logbook {
  var book = Logbook(seed)
  book.rename("You", name)
  book
}

// Whoever has the turn makes these guesses at a journey's real rivers, and goes on from each.
pub fn log_guesses(edit book: Logbook, seed: Int, guesses: [Guess]) {
  (name, rounds) = (copy book.player().name, journey.rounds(seed))
  for round, guess in guesses {
    book.answer(name, :in_match, seed, round, guess, rounds[round].turning())
    book.go_on(name, :in_match, seed)
  }
}

// A logbook whose player has got this many rounds into a journey.
pub fn logbook_at(seed: Int, round: Size) -> Text {
  var book = Logbook(seed)
  log_guesses(edit book, seed, List.filled(round, Guess { kind: :flag, given: 500, actual: 1000 }))
  json.encode(book)
}

// A logbook in which this many others have each scored 80 on a scribble that's new to the player.
pub fn logbook_after_visits(id: Str, others: Int) -> Text {
  var book = Logbook(1)
  for other in 1..=others {
    name = Name.of("Player {other}") else panic("that's too long a name")
    book.join(name, other)
    book.visit(name, id, Guess { kind: :ribbon, given: 900, actual: 1000 }, 0)
  }

  book.choose("You")
  json.encode(book)
}

// The page saved this before it had matches. Dee is at her summary, and Eli has guessed a scribble.
pub const old_logbook = `{"people":[{"name":"Dee","seed":41,"round":10,"guesses":[`
  + `{"kind":"ribbon","given":1573,"actual":1573},{"kind":"ribbon","given":940,"actual":960},`
  + `{"kind":"pick","given":1140,"actual":1140},{"kind":"flag","given":906,"actual":1773},`
  + `{"kind":"ribbon","given":922,"actual":1002},{"kind":"pick","given":1251,"actual":1588},`
  + `{"kind":"ribbon","given":835,"actual":955},{"kind":"flag","given":870,"actual":1701},`
  + `{"kind":"pick","given":1246,"actual":1246},{"kind":"ribbon","given":1549,"actual":1729}],`
  + `"best":884,"sightings":[{"turning":1826,"given":1573,"actual":1573},`
  + `{"turning":2411,"given":940,"actual":960},{"turning":495,"given":922,"actual":1002},`
  + `{"turning":536,"given":835,"actual":955},{"turning":2817,"given":1549,"actual":1729}],`
  + `"visits":{}},{"name":"Eli","seed":42,"round":0,"guesses":[],`
  + `"sightings":[{"turning":0,"given":540,"actual":600}],`
  + `"visits":{"395d7a27":{"kind":"ribbon","given":540,"actual":600}}}],"current":0}`
