// How far a round's animation has got.

pub type Act = writing | loosening | guessing

const writing_seconds = 2.0
const loosening_seconds = 2.2

// The share goes from 0 to 1 during each act that plays by itself.
pub data Playhead { act: Act, share: F64 = 0.0 }

pub fn Playhead.is_playing(self) -> Bool { @act != :guessing }

pub fn Playhead.after(self, seconds: F64) -> Playhead {
  (duration, next) = match @act {
    :writing => (writing_seconds, Act.loosening)
    :loosening => (loosening_seconds, Act.guessing)
    :guessing => return self
  }

  share = @share + seconds / duration
  if share < 1.0 { Playhead { act: @act, share } } else { Playhead { act: next } }
}

// Where it next stops to wait for the player.
pub fn Playhead.skipped(self) -> Playhead { Playhead { act: :guessing } }

// How much of an act is done, which is 0 before it and 1 after it.
pub fn Playhead.done(self, act: Act) -> F64 {
  if act == @act { @share } else if Int(act) < Int(@act) { 1.0 } else { 0.0 }
}
