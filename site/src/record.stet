// What a person's ribbons say about their eye: how long a river of each kind looks to them, and how
// much shorter it looks for being tightly curled.
import json { Json }
import ./line { Length }
import ./river { Curl }

// One ribbon, with how far its river turned in degrees.
pub data Sighting { turning: Int, given: Length, actual: Length }
pub Sighting is Json

// How long a river looked, in ten-thousandths of its true length.
pub type Share = Int where 1 <= it <= 40_000_000

pub fn Sighting.share(self) -> Share { 10_000 * @given / @actual }

pub fn percent(share: Share) -> Int { (share + 50) / 100 }

// A single ribbon may be a slip of the hand.
pub const fewest_sightings = 2

pub fn shares(sightings: [Sighting], curl: Curl) -> List<Share> {
  sightings.filter(sighting => Curl.of(sighting.turning) == curl).map(sighting => sighting.share())
}

// The median, so that one wild guess doesn't spoil a record.
pub fn typical_share(sightings: [Sighting], curl: Curl) -> Share? {
  claim (result is none) == (shares(sightings, curl).size < fewest_sightings)
  claim if result is some(typical) {
    (any low in sightings { Curl.of(low.turning) == curl and low.share() <= typical })
      and (any high in sightings { Curl.of(high.turning) == curl and high.share() >= typical })
  }

  sorted = shares(sightings, curl).sorted()
  if sorted.size < fewest_sightings { return none }
  (sorted[(sorted.size - 1) / 2] + sorted[sorted.size / 2]) / 2
}

// By how many percent a tightly curled river looks shorter than a gentle one of the same length.
// It's negative if curls make a river look longer.
pub fn shortening(sightings: [Sighting]) -> Int? {
  // Someone who misjudges every river in the same proportion is never told that curls fool them.
  claim if sightings.all(sighting => sighting.share() == sightings[0].share()) {
    (result else 0) == 0
  }

  gentle = try typical_share(sightings, :gentle)
  tight = try typical_share(sightings, :tight)
  (200 * (gentle - tight) + gentle).floor_div(2 * gentle)
}
