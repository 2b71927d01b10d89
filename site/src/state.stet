// The logbook, as it's kept in this browser. Every change to it is made here.
import storage
import ./logbook { Logbook }
import ./person { Name }
import ./score { Guess }

fn new_seed() -> Int { Random.below(1_000_000_000) }

var first_seed = new_seed()
live saved = storage.slot("logbook", Logbook(@first_seed))

pub live book = @saved.value
pub live player = @book.player()

pub fn answer(seed: Int, round: Int, guess: Guess, turning: Int) {
  name = copy @player.name
  @saved.change(it => it.answer(name, seed, round, guess, turning))
}

pub fn visit(id: Text, guess: Guess, turning: Int) {
  name = copy @player.name
  @saved.change(it => it.visit(name, id, guess, turning))
}

pub fn go_on() {
  name = copy @player.name
  @saved.change(it => it.go_on(name))
}

pub fn set_out() {
  (name, seed) = (copy @player.name, new_seed())
  @saved.change(it => it.set_out(name, seed))
}

pub fn choose(name: Text) { @saved.change(it => it.choose(name)) }

pub fn rename(new_name: Name) {
  name = copy @player.name
  @saved.change(it => it.rename(name, new_name))
}

pub fn join(name: Name) {
  seed = new_seed()
  @saved.change(it => it.join(name, seed))
}

pub fn remove(name: Text) {
  seed = new_seed()
  @saved.change(it => it.remove(name, seed))
}
