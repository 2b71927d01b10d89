// The logbook, as it's kept in this browser. Every change to it is made here.
import storage
import ./logbook { Logbook, Venue }
import ./matches { Link, Rivers }
import ./person { Name }
import ./reply { Reply }
import ./score { Guess }

fn new_seed() -> Int { Random.below(1_000_000_000) }

var first_seed = new_seed()
live saved = storage.slot("logbook", Logbook(@first_seed))

pub live book = @saved.value
pub live player = @book.player()

pub live is_unreadable = @saved.is_unreadable

// A tab that has already read the logbook keeps it through any damage, and saves it again.
pub live is_lost = @is_unreadable and @saved.found is none

// A tab that was asleep may not have heard of the latest saves.
pub fn newest_book() -> Logbook {
  @saved.read_again()
  @book
}

// A change is made to the newest saved logbook, in which another tab may have given someone else
// the turn. So a move is given the name of the player whom this tab is showing, which is copied
// first, since the change can't read a var.
fn as_player(move: pure fn(edit Logbook, Str)) {
  name = copy @player.name
  @saved.change(it => move(edit it, name))
}

// Every guess that's made from a link adds the link's friend in the same change, even if the player
// has removed that match since the link was opened.
pub fn answer(
  venue: Venue,
  rivers: Rivers,
  round: Int,
  guess: Guess,
  turning: Int,
  link: Link? = none,
) {
  as_player((it, name) => {
    match rivers {
      :journey(seed) => it.answer(name, venue, seed, round, guess, turning)
      :scribble(scribble) => it.visit(name, scribble.id(), guess, turning)
    }

    if link is some(came) { it.add_friend(name, came) }
  })
}

pub fn go_on(venue: Venue, seed: Int) { as_player((it, name) => it.go_on(name, venue, seed)) }

pub fn visit(id: Text, guess: Guess, turning: Int) {
  as_player((it, name) => it.visit(name, id, guess, turning))
}

pub fn deliver(replies: List<Reply>) {
  as_player((it, name) => for reply in replies { reply.deliver(edit it, name) })
}

pub fn set_out() {
  seed = new_seed()
  as_player((it, name) => it.set_out(name, seed))
}

pub fn rename(new_name: Name) { as_player((it, name) => it.rename(name, new_name)) }

// `name` is whose list it was when they were asked, which may be long before their answer.
pub fn remove_match(name: Text, id: Text) { @saved.change(it => it.remove_match(name, id)) }

pub fn choose(name: Text) { @saved.change(it => it.choose(name)) }

pub fn join(name: Name) {
  seed = new_seed()
  @saved.change(it => it.join(name, seed))
}

pub fn remove(name: Text) {
  seed = new_seed()
  @saved.change(it => it.remove(name, seed))
}
