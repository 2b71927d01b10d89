// All that's kept about one player: the journey that they're on, and their record.
import json { Json }
import ./journey { round_count }
import ./record { Sighting }
import ./score { Guess }

pub type Name = Text where 1 <= it.char_count() <= 24, "A name has 1 to 24 characters."

// `round` counts from 0, and is `round_count` once the journey is over. The round has a guess while
// its verdict is showing.
pub type Person {
  pub readonly name: Name,
  pub readonly seed: Int,
  pub readonly round: Int = 0,
  pub readonly guesses: List<Guess> = [],
  pub readonly best: Int? = none,
  pub readonly sightings: List<Sighting> = [],
  // Their guesses at scribbled rivers, by each scribble's id.
  pub readonly visits: Map<Text, Guess> = Map(),
}
  claim 0 <= @round <= @guesses.size <= min(@round + 1, round_count)
  claim every method { keeps_guesses(old self, self) }
  // Only a guess adds to the record, and only finishing a round can change the best journey.
  claim every pub method except [answer, visit] { identical(@sightings, old @sightings) }
  claim every method except [go_on] { @best == old @best }

pub Person is Json

// A guess is final. One at a scribble is kept for good, and one in a journey is kept with its
// river until that journey is over.
pub spec fn keeps_guesses(was: Person, now: Person) -> Bool {
  (every id, guess in was.visits { now.visits.get(id) == guess })
    and (was.round == round_count
      or now.seed == was.seed and now.round >= was.round and begins_with(now.guesses, was.guesses))
}

pub spec fn begins_with<T: Equal>(whole: [T], start: [T]) -> Bool {
  start.size <= whole.size and every i, item in start { whole[i] == item }
}

// The record gains one sighting for a ribbon, and none for a flag or a pick.
pub spec fn records_once(was: Person, now: Person, guess: Guess, turning: Int) -> Bool {
  if guess.kind == :ribbon {
    now.sightings
      == was.sightings + [Sighting { turning, given: guess.given, actual: guess.actual }]
  } else {
    now.sightings == was.sightings
  }
}

pub fn Person.new(name: Name, seed: Int) -> Person {
  claim result.total() == 0 and result.best is none and result.sightings.is_empty()

  Person { name, seed }
}

pub fn Person.rename(edit self, name: Name) { @name = name }

pub fn Person.is_finished(self) -> Bool { @round == round_count }

// The present round is left out, so that the total doesn't give away its verdict.
pub fn Person.total(self) -> Int {
  claim 0 <= result <= 100 * @round

  @guesses[..@round].sum(guess => guess.points())
}

// The caller says which round it was showing, since another tab may have moved on.
pub fn Person.answer(edit self, seed: Int, round: Int, guess: Guess, turning: Int) {
  spec is_open =
    seed == old @seed and round == old @round == old @guesses.size and round < round_count
  claim if is_open { @guesses == old @guesses + [guess] } else { identical(self, old self) }
  claim if is_open { records_once(old self, self, guess, turning) }
  claim @round == old @round and @total() == (old self).total()
  claim identical(@visits, old @visits)

  if seed != @seed or round != @round or round != @guesses.size or @is_finished() { return }
  @guesses.push(guess)
  @note(guess, turning)
}

// Only a first guess at a scribble counts, since the pull gives its length away.
pub fn Person.visit(edit self, id: Str, guess: Guess, turning: Int) {
  claim if old @visits.has(id) { identical(self, old self) } else { @visits.get(id) == guess }
  claim every other, _ in @visits { other == id or (old @visits).has(other) }
  claim if not old @visits.has(id) { records_once(old self, self, guess, turning) }
  claim @seed == old @seed and @round == old @round and identical(@guesses, old @guesses)

  if @visits.has(id) { return }
  @visits[id] = guess
  @note(guess, turning)
}

// Only a ribbon says how long a river looked.
fn Person.note(edit self, guess: Guess, turning: Int) {
  if guess.kind == :ribbon {
    @sightings.push(Sighting { turning, given: guess.given, actual: guess.actual })
  }
}

pub fn Person.go_on(edit self) {
  spec has_verdict = old @round < old @guesses.size
  claim identical(@guesses, old @guesses)
  claim if has_verdict {
    @round == old @round + 1 and @total() == (old self).total() + @guesses[old @round].points()
  } else {
    identical(self, old self)
  }

  claim if has_verdict and @round == round_count {
    @best == max(old @best else 0, @guesses.sum(guess => guess.points()))
  } else {
    @best == old @best
  }

  if @round == @guesses.size { return }
  @round += 1
  if @is_finished() { @best = max(@best else 0, @total()) }
}

pub fn Person.set_out(edit self, seed: Int) {
  claim if old @round == round_count {
    identical(self, Person { ..old self, seed, round: 0, guesses: [] })
  } else {
    identical(self, old self)
  }

  if @is_finished() { self = Person { ..self, seed, round: 0, guesses: [] } }
}
