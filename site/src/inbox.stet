// How a friend's reply is kept. Tabs that save the logbook at the same moment go over each other,
// so a reply goes by way of an inbox, where each has a storage key of its own.
//
// 1. A tab that's showing a link posts it, whenever it's owed to the player who has the turn.
// 2. A tab that knows of a reply that's owed delivers the whole inbox to the logbook, in one save.
// 3. A reply that nobody has been owed for five seconds is discarded.
//
// reply.stet says when one is owed, which ends if the player removes its match. A guess that's made
// from a link adds its friend without the inbox, and so can bring such a match back (state.answer).
import json
import ./logbook { Logbook }
import ./matches { Link }
import ./reply { Reply }
import ./state

const prefix = "reply/"

// Those that this tab knows of, by their keys.
var replies = stored()

fn stored() -> Map<Text, Reply> {
  var found = Map<Text, Reply>()
  for key in Storage.keys(:local).filter(key => key.starts_with(prefix)) {
    found[key] = json.try_decode<Reply>(Storage.get(:local, key) else continue) else continue
  }

  found
}

// Step 1. This draws nothing, and lasts for as long as the link is showing. A refused link is none.
pub view OpenLink(link: Link?) {
  var book_at_opening: Logbook? = none

  live reply = if link is some(shown) and @book_at_opening is some(opened) {
    some(Reply(shown, state.player.number(), opened))
  } else {
    none
  }

  task note_opening { @book_at_opening = state.newest_book() }

  task post_if_owed {
    run while @reply is some(reply) and reply.is_owed_to(state.player)
    restart on @reply

    post(@reply else return)
  }
}

// If storage fails, this tab still has the reply, and the logbook's own save tells the player.
pub fn post(reply: Reply) {
  key = "{prefix}{reply.player}/{reply.link.rivers.id()}/{reply.removals}/{reply.link.card.name}"
  _ = Storage.set(:local, key, json.encode(reply))
  @replies[key] = reply
}

// Step 2. This runs again whenever another tab's save goes over a reply. It takes in what other
// tabs have posted too, so that the last of several saves has all of them.
task deliver_all {
  run while @replies.any((_, reply) => reply.is_owed_to(state.player))
  restart on state.player.name, @replies

  for key, reply in stored() { @replies[key] = reply }
  state.deliver(@replies.values())
}

live settled = @replies.filter((_, reply) => not is_owed_to_anyone(reply, state.book)).keys()

fn is_owed_to_anyone(reply: Reply, book: Logbook) -> Bool {
  book.people.any(person => reply.is_owed_to(person))
}

// Step 3. The wait outlasts any save that set out before these were in the logbook.
task discard_settled {
  run while not @settled.is_empty()
  restart on @settled

  await sleep(5s)
  for key in copy @settled { discard(key) }
}

pub fn discard(key: Text) {
  _ = Storage.set(:local, key, none)
  _ = @replies.swap_remove(key)
}
