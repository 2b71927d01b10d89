// The logbook, as it's kept in this browser. Every change to it is made here.
import json { Json }
import storage
import ./inbox
import ./logbook { Logbook, Venue }
import ./matches { Link, Rivers }
import ./person { Name }
import ./score { Guess }

fn new_seed() -> Int { Random.below(1_000_000_000) }

var first_seed = new_seed()
live saved = storage.slot("logbook", Logbook(@first_seed))

pub live book = @saved.value
pub live player = @book.player()

// The notice of a lost logbook is saved by itself, since the first move makes the logbook readable
// again. It's `dismissed` only until then, so that a later loss gets a notice of its own.
type Notice = absent | showing | dismissed
Notice is Json

live notice = storage.slot("logbook-notice", Notice.absent, shows_notice: false)
pub live shows_loss = @notice.value == :showing

task watch_for_loss {
  restart on @saved.is_unreadable

  update_notice()
}

pub fn update_notice() {
  match @notice.value {
    // A tab that has already read the logbook keeps it through any damage, and saves it again.
    :absent if @saved.is_unreadable and @saved.found is none => @notice.set(:showing)
    :dismissed if not @saved.is_unreadable => @notice.set(:absent)
    else => {}
  }
}

pub fn dismiss_notice() {
  @notice.set(if @saved.is_unreadable { :dismissed } else { :absent })
}

// Every guess that's made from a link adds the link's friend, in the same change.
pub fn answer(
  venue: Venue,
  rivers: Rivers,
  round: Int,
  guess: Guess,
  turning: Int,
  link: Link? = none,
) {
  name = copy @player.name
  @saved.change(it => {
    match rivers {
      :journey(seed) => it.answer(name, venue, seed, round, guess, turning)
      :scribble(scribble) => it.visit(name, scribble.id(), guess, turning)
    }

    if link is some(came) { it.hear(name, came) }
  })
}

pub fn go_on(venue: Venue, seed: Int) {
  name = copy @player.name
  @saved.change(it => it.go_on(name, venue, seed))
}

pub fn visit(id: Text, guess: Guess, turning: Int) {
  name = copy @player.name
  @saved.change(it => it.visit(name, id, guess, turning))
}

// A tab that was asleep may not have heard of the latest saves.
pub fn newest_book() -> Logbook {
  @saved.read_again()
  @book
}

// This runs again whenever another tab's save goes over a reply.
task keep_replies {
  run while inbox.replies.any((_, reply) => @player.lacks(reply))
  restart on @player.name, inbox.replies

  hear()
}

pub fn hear() {
  inbox.read_again()
  (name, replies) = (copy @player.name, inbox.replies.values())
  @saved.change(it => for reply in replies { it.hear_reply(name, reply) })
}

live settled_replies =
  inbox.replies.filter((_, reply) => not @book.people.any(person => person.lacks(reply))).keys()

// The wait outlasts any save that set out before these were in the logbook.
task empty_inbox {
  run while not @settled_replies.is_empty()
  restart on @settled_replies

  await sleep(5s)
  for key in copy @settled_replies { inbox.discard(key) }
}

// `name` is whose list it was when they were asked, which may be long before their answer.
pub fn remove_match(name: Text, id: Text) { @saved.change(it => it.remove_match(name, id)) }

pub fn set_out() {
  (name, seed) = (copy @player.name, new_seed())
  @saved.change(it => it.set_out(name, seed))
}

pub fn choose(name: Text) { @saved.change(it => it.choose(name)) }

pub fn rename(new_name: Name) {
  name = copy @player.name
  @saved.change(it => it.rename(name, new_name))
}

pub fn join(name: Name) {
  seed = new_seed()
  @saved.change(it => it.join(name, seed))
}

pub fn remove(name: Text) {
  seed = new_seed()
  @saved.change(it => it.remove(name, seed))
}
