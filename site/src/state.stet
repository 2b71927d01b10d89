// The logbook, as it's kept in this browser. Every change to it is made here.
import json { Json }
import storage
import ./logbook { Logbook, Venue }
import ./matches { Link, Rivers }
import ./person { Name }
import ./reply { Reply }
import ./score { Guess }

fn new_seed() -> Int { Random.below(1_000_000_000) }

var first_seed = new_seed()
live saved = storage.slot("logbook", Logbook(@first_seed))

pub live book = @saved.value
pub live player = @book.player()

// The notice of a lost logbook is saved by itself, since the first move makes the logbook readable
// again. It's `dismissed` only until then, so that a later loss gets a notice of its own.
type Notice = absent | showing | dismissed
Notice is Json

live notice = storage.slot("logbook-notice", Notice.absent, shows_notice: false)
pub live shows_loss = @notice.value == :showing

task watch_for_loss {
  restart on @saved.is_unreadable

  update_notice()
}

pub fn update_notice() {
  match @notice.value {
    // A tab that has already read the logbook keeps it through any damage, and saves it again.
    :absent if @saved.is_unreadable and @saved.found is none => @notice.set(:showing)
    :dismissed if not @saved.is_unreadable => @notice.set(:absent)
    else => {}
  }
}

pub fn dismiss_notice() {
  @notice.set(if @saved.is_unreadable { :dismissed } else { :absent })
}

// Every guess that's made from a link adds the link's friend in the same change, even if the player
// has removed that match since the link was opened.
pub fn answer(
  venue: Venue,
  rivers: Rivers,
  round: Int,
  guess: Guess,
  turning: Int,
  link: Link? = none,
) {
  name = copy @player.name
  @saved.change(it => {
    match rivers {
      :journey(seed) => it.answer(name, venue, seed, round, guess, turning)
      :scribble(scribble) => it.visit(name, scribble.id(), guess, turning)
    }

    if link is some(came) { it.add_friend(name, came) }
  })
}

pub fn go_on(venue: Venue, seed: Int) {
  name = copy @player.name
  @saved.change(it => it.go_on(name, venue, seed))
}

pub fn visit(id: Text, guess: Guess, turning: Int) {
  name = copy @player.name
  @saved.change(it => it.visit(name, id, guess, turning))
}

// A tab that was asleep may not have heard of the latest saves.
pub fn newest_book() -> Logbook {
  @saved.read_again()
  @book
}

pub fn deliver(replies: List<Reply>) {
  name = copy @player.name
  @saved.change(it => for reply in replies { reply.deliver(edit it, name) })
}

// `name` is whose list it was when they were asked, which may be long before their answer.
pub fn remove_match(name: Text, id: Text) { @saved.change(it => it.remove_match(name, id)) }

pub fn set_out() {
  (name, seed) = (copy @player.name, new_seed())
  @saved.change(it => it.set_out(name, seed))
}

pub fn choose(name: Text) { @saved.change(it => it.choose(name)) }

pub fn rename(new_name: Name) {
  name = copy @player.name
  @saved.change(it => it.rename(name, new_name))
}

pub fn join(name: Name) {
  seed = new_seed()
  @saved.change(it => it.join(name, seed))
}

pub fn remove(name: Text) {
  seed = new_seed()
  @saved.change(it => it.remove(name, seed))
}
