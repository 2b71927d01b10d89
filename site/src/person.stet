// All that's kept about one player: the journey that they're on, their matches and their record.
import format { Flat }
import json { Json }
import ./journey { round_count }
import ./matches { Link, Match, Rivers, Scorecard, is_same_name }
import ./record { Sighting, shortening }
import ./score { Guess }

pub type Name = Text where 1 <= it.char_count() <= 24, "A name has 1 to 24 characters."

// The first player in a browser is called this until they give a name.
pub fn is_unnamed(name: Str) -> Bool { is_same_name(name, "You") }

// How far a player has got with some rivers. `round` is how many rounds they've gone on from, and
// the next one has a guess while its verdict is showing.
pub type Progress { pub readonly round: Int = 0, pub readonly guesses: List<Guess> = [] }
  claim 0 <= @round <= @guesses.size <= min(@round + 1, round_count)

pub Progress is Json

// Whether this is the round that's waiting for a guess.
pub fn Progress.awaits(self, round: Int) -> Bool {
  round == @round == @guesses.size and round < round_count
}

pub fn Progress.is_finished(self) -> Bool { @round == round_count }

// The present round is left out, so that the total doesn't give away its verdict.
pub fn Progress.total(self) -> Int {
  claim 0 <= result <= 100 * @round

  @guesses[..@round].sum(guess => guess.points())
}

pub type Person {
  pub readonly name: Name,
  // The journey that's on Play. `Flat` saves its progress as members of the player's own, which is
  // where every version of the page looks for it.
  pub readonly seed: Int,
  progress: Flat<Progress> = Flat(Progress {}),
  pub readonly best: Int? = none,
  pub readonly sightings: List<Sighting> = [],
  // Their guesses at scribbled rivers, by each scribble's id.
  pub readonly visits: Map<Text, Guess> = Map(),
  // By seed, their earlier journeys and those of their friends.
  other_journeys: Map<Int, Progress> = Map(),
  // By the id of their rivers, oldest first. The player's own guesses are in the fields above.
  pub readonly matches: Map<Text, Match> = Map(),
  // How often they've removed each match. It tells a removal from a save that was lost.
  removals: Map<Text, Int> = Map(),
  // This is none while they're on their first journey.
  first_seed: Int? = none,
}
  claim not @other_journeys.has(@seed)
  claim every method {
    keeps_guesses(old self, self) and @number() == (old self).number()
  }
  claim every method except [add_friend, remove_match] { identical(@matches, old @matches) }
  claim every method except [remove_match] { keeps_friends(old self, self) }
  claim every method except [remove_match] { identical(@removals, old @removals) }
  // Only a guess adds to the record, and only finishing a round can change the best journey.
  claim every pub method except [answer, visit] { identical(@sightings, old @sightings) }
  claim every method except [go_on] { @best == old @best }

pub Person is Json

// A guess is final, and is kept for good with its river. A journey stays on Play until it's over.
pub spec fn keeps_guesses(was: Person, now: Person) -> Bool {
  (every id, guess in was.visits { now.visits.get(id) == guess })
    and (every seed: Int { carries_on(was.progress_on(seed), now.progress_on(seed)) })
    and (was.on_play().is_finished() or now.seed == was.seed)
}

// A friend's result stays as it came, and in its turn.
pub spec fn keeps_friends(was: Person, now: Person) -> Bool {
  every id: Text { begins_with(now.friends_in(id), was.friends_in(id)) }
}

spec fn carries_on(was: Progress, now: Progress) -> Bool {
  now.round >= was.round and begins_with(now.guesses, was.guesses)
}

pub spec fn begins_with<T: Equal>(whole: [T], start: [T]) -> Bool {
  start.size <= whole.size and every i, item in start { whole[i] == item }
}

// The record gains one sighting for a ribbon, and none for a flag or a pick.
pub spec fn records_once(was: Person, now: Person, guess: Guess, turning: Int) -> Bool {
  if guess.kind == :ribbon {
    now.sightings
      == was.sightings + [Sighting { turning, given: guess.given, actual: guess.actual }]
  } else {
    now.sightings == was.sightings
  }
}

pub fn Person.new(name: Name, seed: Int) -> Person {
  claim result.on_play().total() == 0 and result.best is none and result.sightings.is_empty()

  Person { name, seed }
}

pub fn Person.rename(edit self, name: Name) { @name = name }

// It marks their links. Seeds are random, so even a player from before there were matches has one.
pub fn Person.number(self) -> Int { @first_seed else @seed }

pub fn Person.on_play(self) -> read Progress { @progress.value }

// A seed has one set of guesses, whether its rivers are met on Play or in a match.
pub fn Person.progress_on(self, seed: Int) -> Progress {
  if seed == @seed { return @on_play() }
  @other_journeys.get(seed) else Progress {}
}

// A scribble has no round to go on to, so it's over once it has been guessed.
pub fn Person.progress_in(self, rivers: Rivers) -> Progress {
  match rivers {
    :journey(seed) => @progress_on(seed)
    :scribble(scribble) => Progress {
      round: 1,
      guesses: [@visits.get(scribble.id()) else return Progress {}],
    }
  }
}

// The caller says which round it was showing, since another tab may have moved on.
pub fn Person.answer(edit self, seed: Int, round: Int, guess: Guess, turning: Int) {
  spec was = (old self).progress_on(seed)
  claim if was.round == round == was.guesses.size and round < round_count {
    @progress_on(seed).guesses == was.guesses + [guess]
      and records_once(old self, self, guess, turning)
  } else {
    identical(self, old self)
  }

  claim @progress_on(seed).round == was.round and @progress_on(seed).total() == was.total()
  claim leaves_other_journeys(old self, self, seed) and identical(@visits, old @visits)

  progress = @progress_on(seed)
  if not progress.awaits(round) { return }
  @advance(seed, Progress { round, guesses: progress.guesses + [guess] })
  @note(guess, turning)
}

// Leaves a verdict for the next round.
pub fn Person.go_on(edit self, seed: Int) {
  spec was = (old self).progress_on(seed)
  spec has_verdict = was.round < was.guesses.size
  claim identical(@progress_on(seed).guesses, was.guesses)
  claim if has_verdict {
    @progress_on(seed).round == was.round + 1
      and @progress_on(seed).total() == was.total() + was.guesses[was.round].points()
  } else {
    identical(self, old self)
  }

  claim leaves_other_journeys(old self, self, seed)
  claim if has_verdict and was.round + 1 == round_count {
    @best == max(old @best else 0, was.guesses.sum(guess => guess.points()))
  } else {
    @best == old @best
  }

  progress = @progress_on(seed)
  if progress.round == progress.guesses.size { return }
  next = Progress { ..progress, round: progress.round + 1 }
  if next.is_finished() { @best = max(@best else 0, next.total()) }
  @advance(seed, next)
}

fn Person.advance(edit self, seed: Int, take progress: Progress) {
  proved require carries_on(@progress_on(seed), progress)

  if seed == @seed { @progress = Flat(progress) } else { @other_journeys[seed] = progress }
}

// The same journey is on Play, and only the one with this seed has moved on.
pub spec fn leaves_other_journeys(was: Person, now: Person, seed: Int) -> Bool {
  now.seed == was.seed and every other: Int {
    other == seed or now.progress_on(other) == was.progress_on(other)
  }
}

// Only a first guess at a scribble counts, since the pull gives its length away.
pub fn Person.visit(edit self, id: Str, guess: Guess, turning: Int) {
  claim if old @visits.has(id) { identical(self, old self) } else { @visits.get(id) == guess }
  claim every other, _ in @visits { other == id or (old @visits).has(other) }
  claim if not old @visits.has(id) { records_once(old self, self, guess, turning) }
  claim @seed == old @seed and identical(@progress, old @progress)

  if @visits.has(id) { return }
  @visits[id] = guess
  @note(guess, turning)
}

// Only a ribbon says how long a river looked.
fn Person.note(edit self, guess: Guess, turning: Int) {
  if guess.kind == :ribbon {
    @sightings.push(Sighting { turning, given: guess.given, actual: guess.actual })
  }
}

// The finished journey is kept, since a friend may answer it at any time. A seed that has been
// played is never played again.
pub fn Person.set_out(edit self, seed: Int) {
  claim if (old self).on_play().round == round_count
      and seed != old @seed
      and not old @other_journeys.has(seed) {
    identical(self, Person {
      ..old self,
      seed,
      progress: Flat(Progress {}),
      other_journeys: @other_journeys,
      first_seed: @first_seed,
    })
  } else {
    identical(self, old self)
  }

  claim every any_seed: Int { @progress_on(any_seed) == (old self).progress_on(any_seed) }

  if not @on_play().is_finished() or seed == @seed or @other_journeys.has(seed) { return }
  @first_seed = @number()
  @other_journeys[@seed] = @on_play()
  @seed = seed
  @progress = Flat(Progress {})
}

pub fn Person.card(self, rivers: Rivers) -> Scorecard {
  Scorecard {
    name: @name,
    shortening: shortening(@sightings),
    guesses: @progress_in(rivers).guesses,
  }
}

// A link carries only the player's own result, once they have a name and have guessed every river.
pub fn Person.link(self, rivers: Rivers) -> Link? {
  spec guesses = @progress_in(rivers).guesses
  claim (result is none) == (is_unnamed(@name) or guesses.size != rivers.round_count())
  claim if result is some(link) {
    link.rivers == rivers
      and link.sender == @number()
      and link.card.name == @name
      and link.card.guesses == guesses
  }

  card = @card(rivers)
  if is_unnamed(@name) or card.guesses.size != rivers.round_count() { return none }
  Link { rivers, sender: @number(), card }
}

// `id` is that of a match's rivers.
pub fn Person.friends_in(self, id: Str) -> List<Scorecard> { @matches.get(id)?.friends else [] }

// What a link is to a player. A `repeat` has the guesses that are kept under its name, and a
// `clash` has others. An `invitation` is for rivers at which the player has made no guess.
pub type News = invitation | own | newcomer | repeat | clash

pub fn Person.news_in(self, link: Link) -> News {
  guesses = @progress_in(link.rivers).guesses
  if guesses.is_empty() { return :invitation }
  if link.sender == @number() and link.card.guesses == guesses { return :own }
  kept = @matches.get(link.rivers.id()) else return :newcomer
  friend = kept.friend(link.card.name) else return :newcomer
  if friend.guesses == link.card.guesses { :repeat } else { :clash }
}

// Whatever a link holds, it changes no guess, no record and no other match.
pub fn Person.add_friend(edit self, link: Link) {
  spec id = link.rivers.id()
  spec guesses = (old self).progress_in(link.rivers).guesses
  spec friends = (old self).friends_in(id)
  spec is_own = link.sender == (old self).number() and link.card.guesses == guesses
  spec is_known = any friend in friends { is_same_name(friend.name, link.card.name) }
  claim identical(self, Person { ..old self, matches: @matches })
  claim if guesses.is_empty() or is_own or is_known {
    identical(self, old self)
  } else {
    @friends_in(id) == friends + [link.card]
  }

  claim every other: Text {
    other == id or @friends_in(other) == (old self).friends_in(other)
  }

  // So adding it again changes nothing.
  claim @news_in(link) != :newcomer

  if @news_in(link) != :newcomer { return }
  @matches.get_or_insert(link.rivers.id(), Match(link)).add(link.card)
}

pub fn Person.times_removed(self, id: Str) -> Int { @removals.get(id) else 0 }

// Only the friends' results go. The player's guesses stay, or the rivers could be played again.
pub fn Person.remove_match(edit self, id: Str) {
  claim loses_only_match(old self, self, id)

  @matches.retain((other, _) => other != id)
  @removals[id] = @times_removed(id) + 1
}

// That match is gone, and its removal is counted. The others are as they were and in their order,
// and nothing else has changed.
pub spec fn loses_only_match(was: Person, now: Person, id: Str) -> Bool {
  not now.matches.has(id)
    and now.times_removed(id) == was.times_removed(id) + 1
    and (every other: Text {
      other == id
        or now.matches.get(other) == was.matches.get(other)
          and now.times_removed(other) == was.times_removed(other)
    })
    and now.matches.keys() == was.matches.keys().filter(other => other != id)
    and identical(now, Person { ..was, matches: now.matches, removals: now.removals })
}

// `later` is the same player after any moves, under any name, since every method keeps these.
pub proof fn own_link_adds_nobody(sender: Person, later: Person, rivers: Rivers) {
  require keeps_guesses(sender, later) and later.number() == sender.number()
  claim if sender.link(rivers) is some(link) { identical(with_link_added(later, link), later) }
}

fn with_link_added(take person: Person, link: Link) -> Person {
  var after = person
  after.add_friend(link)
  after
}
