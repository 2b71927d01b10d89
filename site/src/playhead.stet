// How far a round's animation has got.

// The acts are in the order that they're played. Two of them wait for the player.
pub type Act = writing | loosening | guessing | lifting | pulling | plucking | settled

// The share goes from 0 to 1 during each act that plays by itself.
pub data Playhead { act: Act, share: F64 = 0.0 }

pub fn Playhead.is_playing(self) -> Bool { @act != :guessing and @act != :settled }
pub fn Playhead.is_past(self, act: Act) -> Bool { Int(@act) > Int(act) }

// A river that has more bends takes longer to pull.
pub fn Playhead.after(self, seconds: F64, bends: Int) -> Playhead {
  (duration, next) = match @act {
    :writing => (2.0, Act.loosening)
    :loosening => (2.2, Act.guessing)
    :lifting => (0.8, Act.pulling)
    :pulling => ((1.4 + 0.2 * F64(bends)).clamp(2.0, 5.0), Act.plucking)
    :plucking => (0.6, Act.settled)
    :guessing | :settled => return self
  }

  share = @share + seconds / duration
  if share < 1.0 { Playhead { act: @act, share } } else { Playhead { act: next } }
}

// Where it next stops to wait for the player.
pub fn Playhead.skipped(self) -> Playhead {
  Playhead { act: if @is_past(:guessing) { :settled } else { :guessing } }
}

// How much of an act is done, which is 0 before it and 1 after it.
pub fn Playhead.done(self, act: Act) -> F64 {
  if act == @act { @share } else if @is_past(act) { 1.0 } else { 0.0 }
}
