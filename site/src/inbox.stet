// Replies on their way into the logbook. Tabs that save the logbook at the same moment go over each
// other, but here each reply has a key of its own, so the last save can take in all of them.
import json
import ./matches { Reply }

const prefix = "reply/"

// Those that this tab knows of, by their keys.
pub var replies = stored()

fn stored() -> Map<Text, Reply> {
  var found = Map<Text, Reply>()
  for key in Storage.keys(:local).filter(key => key.starts_with(prefix)) {
    found[key] = json.try_decode<Reply>(Storage.get(:local, key) else continue) else continue
  }

  found
}

pub fn read_again() {
  for key, reply in stored() { @replies[key] = reply }
}

// If storage fails, this tab still has the reply, and the logbook's own save tells the player.
pub fn post(reply: Reply) {
  key = "{prefix}{reply.player}/{reply.link.rivers.id()}/{reply.removals}/{reply.link.card.name}"
  _ = Storage.set(:local, key, json.encode(reply))
  @replies[key] = reply
}

pub fn discard(key: Text) {
  _ = Storage.set(:local, key, none)
  _ = @replies.swap_remove(key)
}
