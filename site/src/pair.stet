// Two rivers to compare. In a deceptive pair, the one with the wider span is the shorter.
import random { Rng }
import ./meander { MadeLength, make_river }
import ./river { Curl, River }
import ./score { Guess }

pub type Pair {
  pub readonly wide: River,
  pub readonly narrow: River,
  pub readonly is_wide_first: Bool,
}
  // One is plainly the wider, and one is at least a tenth longer, so there's always a right answer.
  claim @wide.span() > @narrow.span() * 1.15
  claim 10 * max(@wide.length(), @narrow.length()) >= 11 * min(@wide.length(), @narrow.length())

pub fn Pair.is_deceptive(self) -> Bool { @wide.length() < @narrow.length() }

// The rivers from north to south.
pub fn Pair.rivers(self) -> List<River> {
  claim identical(result, [@wide, @narrow]) or identical(result, [@narrow, @wide])

  if @is_wide_first { [@wide, @narrow] } else { [@narrow, @wide] }
}

// The guess that `picked` is the longer of the two.
pub fn Pair.pick(self, picked: River) -> Guess {
  claim result.kind == :pick and result.given == picked.length()
  claim result.actual == max(@wide.length(), @narrow.length())
  claim if picked.length() == @wide.length() { (result.points() == 100) == not @is_deceptive() }
  claim if picked.length() == @narrow.length() { (result.points() == 100) == @is_deceptive() }

  Guess { kind: :pick, given: picked.length(), actual: max(@wide.length(), @narrow.length()) }
}

// The two rivers of a pair never have the same length, so that says which was picked.
pub fn is_picked(river: River, guess: Guess?) -> Bool {
  guess is some(pick) and pick.kind == :pick and pick.given == river.length()
}

// Both kinds of pair set a gentle river against a curlier one, so that style alone gives no hint.
pub fn make_pair(is_deceptive: Bool, edit rng: Rng) -> Pair {
  claim result.is_deceptive() == is_deceptive

  loop {
    shorter: MadeLength = rng.between(900, 1400)
    longer: MadeLength = shorter * rng.between(114, 128) / 100
    curl = if rng.chance(0.6) { Curl.tight } else { Curl.winding }
    wide = make_river(:gentle, if is_deceptive { shorter } else { longer }, edit rng)
    narrow = make_river(curl, if is_deceptive { longer } else { shorter }, edit rng)
    if wide.span() > narrow.span() * 1.15 and wide.name != narrow.name {
      return Pair { wide, narrow, is_wide_first: rng.chance(0.5) }
    }
  }
}
