// The people who play in this browser, and whose turn it is.
import json { Json }
import unicode
import ./matches { Link }
import ./person {
  Name, Person, begins_with, keeps_friends, keeps_guesses, loses_only_match, records_once,
}
import ./score { Guess }

pub type Logbook { pub readonly people: List<Person>, current: Int = 0 }
  claim 0 <= @current < @people.size
  // Nothing but removing a player takes back a guess of theirs, or a ribbon from their record.
  claim every pub method except [remove] {
    @people.size >= old @people.size and every i, was in old @people {
      keeps_guesses(was, @people[i]) and begins_with(@people[i].sightings, was.sightings)
    }
  }
  // A friend's result only goes with its match, or with the player.
  claim every pub method except [remove, remove_match] {
    @people.size >= old @people.size
      and every i, was in old @people { keeps_friends(was, @people[i]) }
  }
  // A method that changes a player has to be listed here, and to claim `only_moves` itself.
  claim every pub method except [
    answer,
    visit,
    go_on,
    set_out,
    add_friend,
    remove_match,
    rename,
    remove,
  ] {
    @people.size >= old @people.size and every i, was in old @people { identical(@people[i], was) }
  }
  // Nothing but a guess adds to a record.
  claim every pub method except [answer, visit, remove] {
    every i, person in @people {
      person.sightings.size
        == if i < old @people.size { (old @people)[i].sightings.size } else { 0 }
    }
  }

pub Logbook is Json

pub fn Logbook.new(seed: Int) -> Logbook { Logbook { people: [Person("You", seed)] } }

pub fn Logbook.player(self) -> read Person { @people[@current] }

// Where a move in a journey was made. A match can move any journey, even the one that's on Play.
pub type Venue = on_play | in_match

// Each move comes with the name of whoever made it. If another tab has given someone else the turn
// since then, the move is dropped, so that it doesn't become theirs. A guess on Play is also
// dropped if its journey is no longer the one that's there.
pub fn Logbook.answer(
  edit self,
  name: Str,
  venue: Venue,
  seed: Int,
  round: Int,
  guess: Guess,
  turning: Int,
) {
  spec was = old @people[@current]
  spec progress = was.progress_on(seed)
  claim only_moves(name, old self, self)
  claim if was.name == name
      and (venue == :in_match or was.seed == seed)
      and progress.round == round == progress.guesses.size
      and not progress.is_finished() {
    @player().progress_on(seed).guesses == progress.guesses + [guess]
      and @player().seed == was.seed
      and records_once(was, @player(), guess, turning)
  } else {
    identical(@player(), was)
  }

  if venue == :on_play and seed != @player().seed { return }
  @change_player(name, person => person.answer(seed, round, guess, turning))
}

// Play goes on in whichever journey is there, even if its tab was showing another.
pub fn Logbook.go_on(edit self, name: Str, venue: Venue, seed: Int) {
  claim only_moves(name, old self, self)

  moved = if venue == :on_play { copy @player().seed } else { seed }
  @change_player(name, person => person.go_on(moved))
}

pub fn Logbook.visit(edit self, name: Str, id: Str, guess: Guess, turning: Int) {
  spec was = old @people[@current]
  claim only_moves(name, old self, self)
  claim if was.name == name and not was.visits.has(id) {
    @player().visits.get(id) == guess and records_once(was, @player(), guess, turning)
  } else {
    identical(@player(), was)
  }

  @change_player(name, person => person.visit(id, guess, turning))
}

pub fn Logbook.add_friend(edit self, name: Str, link: Link) {
  claim only_moves(name, old self, self)

  @change_player(name, person => person.add_friend(link))
}

pub fn Logbook.remove_match(edit self, name: Str, id: Str) {
  spec was = old @people[@current]
  claim only_moves(name, old self, self)
  claim if was.name == name { loses_only_match(was, @player(), id) }

  @change_player(name, person => person.remove_match(id))
}

pub fn Logbook.set_out(edit self, name: Str, seed: Int) {
  claim only_moves(name, old self, self)

  @change_player(name, person => person.set_out(seed))
}

// Nobody changes unless they have this name and it's their turn, and the turn stays where it was.
pub spec fn only_moves(name: Str, was: Logbook, now: Logbook) -> Bool {
  now.current == was.current
    and now.people.size == was.people.size
    and every i, person in was.people {
      (i == was.current and person.name == name) or identical(now.people[i], person)
    }
}

fn Logbook.change_player(edit self, name: Str, change: fn(edit Person)) {
  if @player().name == name { change(edit @people[@current]) }
}

// Names that differ only in their capitals belong to the same person.
pub fn Logbook.find(self, name: Str) -> Int? {
  @people.find_where(person => unicode.lower(person.name) == unicode.lower(name))
}

pub fn Logbook.choose(edit self, name: Str) { @current = @find(name) else return }

// A name that's already here gets its turn, and isn't added again.
pub fn Logbook.join(edit self, name: Name, seed: Int) {
  if @find(name) is none { @people.push(Person(name, seed)) }
  @choose(name)
}

pub fn Logbook.can_rename(self, name: Str) -> Bool { (@find(name) else @current) == @current }

pub fn Logbook.rename(edit self, name: Str, new_name: Name) {
  claim only_moves(name, old self, self)

  if @can_rename(new_name) { @change_player(name, person => person.rename(new_name)) }
}

// Removing the last person leaves a fresh logbook.
pub fn Logbook.remove(edit self, name: Str, seed: Int) {
  claim every person in old @people {
    unicode.lower(person.name) == unicode.lower(name)
      or any kept in @people { identical(kept, person) }
  }

  index = @find(name) else return
  if @people.size == 1 {
    self = Logbook(seed)
    return
  }

  _ = @people.remove(index)
  if @current >= index { @current = max(0, @current - 1) }
}
