import ./logbooks { travel }

const tenth_short = Guess { kind: :ribbon, given: 900, actual: 1000 }

test "a round takes one guess, and only from a tab that's showing it" {
  var person = Person("Ada", 5)
  person.go_on(person.seed)
  person.answer(5, 1, tenth_short, 700)
  expect person.on_play().round == 0 and person.on_play().guesses.is_empty()
  person.answer(5, 0, tenth_short, 700)
  person.answer(5, 0, Guess { ..tenth_short, given: 1000 }, 700)
  expect person.on_play().guesses == [tenth_short] and person.on_play().total() == 0
  expect person.sightings == [Sighting { turning: 700, given: 900, actual: 1000 }]
  person.go_on(person.seed)
  person.go_on(person.seed)
  expect person.on_play().round == 1 and person.on_play().total() == 80
}

test "a worse journey leaves the best alone, and flags stay out of the record" {
  var person = Person("Ada", 5)
  travel(edit person, 5, tenth_short)
  person.set_out(6)
  person.set_out(7)
  travel(edit person, 6, Guess { kind: :flag, given: 400, actual: 1000 })
  expect person.seed == 6 and person.on_play().total() == 600 and person.best == 800
  expect person.sightings.size == 10
}

test "a guess at a scribble outlasts other scribbles and later journeys" {
  (exact, flag) = (Guess { ..tenth_short, given: 1000 }, Guess { ..tenth_short, kind: :flag })
  var person = Person("Ada", 5)
  person.visit("first", tenth_short, 700)
  person.visit("second", flag, 700)
  travel(edit person, 5, flag)
  person.set_out(6)
  person.rename("Bo")
  for id in ["first", "second"] { person.visit(id, exact, 700) }
  expect person.visits.get("first") == tenth_short and person.visits.get("second") == flag
  expect person.visits.size == 2 and person.sightings.size == 1
}

test "a better journey becomes the best only once its last verdict has been seen" {
  var person = Person("Ada", 5)
  travel(edit person, 5, tenth_short)
  person.set_out(6)
  for round in 0..round_count {
    person.answer(6, round, Guess { ..tenth_short, given: 1000 - 10 * round }, 700)
    expect person.best == 800
    person.go_on(person.seed)
  }

  expect person.on_play().total() == 910 and person.best == 910
}

test "a finished journey is kept through later ones, and can't be played again" {
  exact = Guess { ..tenth_short, given: 1000 }
  var person = Person("Ada", 5)
  travel(edit person, 5, tenth_short)
  person.set_out(6)
  travel(edit person, 6, tenth_short)
  person.set_out(each(5, 6))
  travel(edit person, 5, exact)
  expect person.seed == 6 and person.on_play().is_finished() and person.sightings.size == 20
  expect person.progress_on(5) == Progress { round: 10, guesses: List.filled(10, tenth_short) }
}

test "matches are played beside the player's own journey, and a finished one can be their best" {
  var person = Person("Ada", 5)
  person.answer(5, 0, tenth_short, 700)
  travel(edit person, 8, tenth_short, rounds: 3)
  travel(edit person, 9, tenth_short, rounds: 9)
  person.answer(9, 9, tenth_short, 700)
  expect person.best is none
  person.go_on(9)
  expect person.best == 800 and person.sightings.size == 14 and person.progress_on(8).round == 3
  expect person.seed == 5
    and person.on_play().round == 0
    and person.on_play().guesses == [tenth_short]
}

test "a match on the rivers of the player's own journey shares its guesses" {
  var person = Person("Ada", 5)
  person.answer(5, 0, tenth_short, 700)
  travel(edit person, 5, Guess { ..tenth_short, given: 1000 }, rounds: 2)
  expect person.on_play().round == 2
    and person.on_play().total() == 180
    and person.sightings.size == 2
}

// A tab that's still running an older page reads the same logbook.
test "the journey on Play is saved as it always was, and can't be ahead of its guesses" {
  saved = `{"name":"Ada","seed":5,"round":1,"guesses":[{"kind":"flag","given":9,"actual":20}],`
    + `"sightings":[],"visits":{},"other_journeys":[],"matches":{},"removals":{}}`
  person = json.try_decode<Person>(saved) else panic("it should read")
  expect person.on_play().total() == 80 and json.encode(person) == saved
  expect json.try_decode<Person>(saved.replace(`"round":1`, `"round":2`)) is none
}
