// The people who play in this browser, and whose turn it is.
import json { Json }
import unicode
import ./person { Name, Person }

pub type Logbook { pub readonly people: List<Person>, current: Int = 0 }
  claim 0 <= @current < @people.size

pub Logbook is Json

pub fn Logbook.new(seed: Int) -> Logbook { Logbook { people: [Person("You", seed)] } }

pub fn Logbook.player(self) -> read Person { @people[@current] }

pub fn Logbook.change_player(edit self, change: fn(edit Person)) {
  claim every i, person in old @people { i == @current or identical(@people[i], person) }

  change(edit @people[@current])
}

// Names that differ only in their capitals belong to the same person.
pub fn Logbook.find(self, name: Str) -> Int? {
  @people.find_where(person => unicode.lower(person.name) == unicode.lower(name))
}

pub fn Logbook.choose(edit self, name: Str) { @current = @find(name) else return }

// A name that's already here gets its turn, and isn't added again.
pub fn Logbook.join(edit self, name: Name, seed: Int) {
  if @find(name) is none { @people.push(Person(name, seed)) }
  @choose(name)
}

pub fn Logbook.can_rename(self, name: Str) -> Bool { (@find(name) else @current) == @current }

pub fn Logbook.rename(edit self, name: Name) {
  if @can_rename(name) { @people[@current].rename(name) }
}

// Removing the last person leaves a fresh logbook.
pub fn Logbook.remove(edit self, name: Str, seed: Int) {
  index = @find(name) else return
  if @people.size == 1 {
    self = Logbook(seed)
    return
  }

  _ = @people.remove(index)
  if @current >= index { @current = max(0, @current - 1) }
}
