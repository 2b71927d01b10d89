// A match is some rivers, and the results that friends have sent for them.
import json { Json }
import unicode
import ./journey { Round, round_count }
import ./person { Name }
import ./score { Guess }
import ./scribble { Scribble }

pub type Rivers = journey(seed: Int) | scribble(Scribble)
pub Rivers is Json

// A scribble is the same river whatever it's called.
pub fn Rivers.id(self) -> Text {
  match self {
    :journey(seed) => "journey-{seed}"
    :scribble(scribble) => "scribble-{scribble.id()}"
  }
}

pub fn Rivers.round_count(self) -> Int {
  if self is :journey(_) { round_count } else { 1 }
}

// This is none for a scribble that isn't a river.
pub fn Rivers.rounds(self) -> List<Round>? {
  claim if result is some(rounds) { rounds.size == @round_count() }

  match self {
    :journey(seed) => journey.rounds(seed)
    :scribble(scribble) => [:single(scribble.river() catch _ { return none }, :ribbon)]
  }
}

// A record's figure for tight curls, in percent. The least is for someone who sees a gentle river
// of 400 km as 100 m, and a tight one of 100 m as 400 km.
pub type Shortening = Int where -4_000_000_000 <= it <= 100

// One player's result. It has no points, since those are worked out from the guesses.
pub data Scorecard { name: Name, shortening: Shortening?, guesses: List<Guess> }
pub Scorecard is Json

// What a link carries. `sender` tells a player's own link from that of a friend with their name.
pub data Link { rivers: Rivers, sender: Int, card: Scorecard }
  where card.guesses.size == rivers.round_count()

// The friends are in the order that their links came.
pub type Match { pub readonly rivers: Rivers, pub readonly friends: List<Scorecard> }
  claim @friends.size >= 1
  claim every friend in @friends { friend.guesses.size == @rivers.round_count() }

pub Match is Json

pub fn is_same_name(one: Str, other: Str) -> Bool {
  unicode.name_key(one) == unicode.name_key(other)
}

pub fn Match.new(link: Link) -> Match { Match { rivers: link.rivers, friends: [link.card] } }

pub fn Match.friend(self, name: Str) -> read Scorecard? {
  @friends.first_where(friend => is_same_name(friend.name, name))
}

// The first result under a name stands.
pub fn Match.add(edit self, card: Scorecard) {
  require card.guesses.size == @rivers.round_count()
  spec is_known = any friend in old @friends { is_same_name(friend.name, card.name) }
  claim @friends == if is_known { old @friends } else { old @friends + [card] }
  claim @rivers == old @rivers

  if @friend(card.name) is none { @friends.push(card) }
}
