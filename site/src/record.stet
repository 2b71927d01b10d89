// What a person's ribbons say about their eye: how long a river of each kind looks to them, and how
// much shorter it looks for being tightly curled.
import json { Json }
import ./line { Length }
import ./river { Curl }

part proofs/record

// One ribbon, with how far its river turned in degrees.
pub data Sighting { turning: Int, given: Length, actual: Length }
pub Sighting is Json

// How long a river looked, in ten-thousandths of its true length.
pub type Share = Int where 1 <= it <= 40_000_000

pub fn Sighting.share(self) -> Share {
  claim result * @actual <= 10_000 * @given < (result + 1) * @actual

  10_000 * @given / @actual
}

pub fn percent(share: Share) -> Int {
  claim (100 * result - share).abs() <= 50

  (share + 50) / 100
}

// A single ribbon may be a slip of the hand.
pub const fewest_sightings = 2

pub fn shares(sightings: [Sighting], curl: Curl) -> List<Share> {
  claim result == sightings.filter(seen => is_of_kind(seen, curl)).map(seen => seen.share())

  sightings.filter(sighting => Curl.of(sighting.turning) == curl).map(sighting => sighting.share())
}

// Three full circles and six, as README.md has them.
spec fn is_of_kind(sighting: Sighting, curl: Curl) -> Bool {
  match curl {
    :gentle => sighting.turning < 1080
    :winding => 1080 <= sighting.turning < 2160
    :tight => sighting.turning >= 2160
  }
}

// No more than half of the shares are below it, and no more than half are above it.
spec fn is_median(shares: [Share], middle: Int) -> Bool {
  2 * shares.count(share => share < middle) <= shares.size
    and 2 * shares.count(share => share > middle) <= shares.size
}

// The median, so that one wild guess doesn't spoil a record.
pub fn typical_share(sightings: [Sighting], curl: Curl) -> Share? {
  claim (result is none) == (shares(sightings, curl).size < fewest_sightings)
  claim if result is some(typical) { is_median(shares(sightings, curl), typical) }
  claim if shares(sightings, curl) is [one, other] { result == (one + other) / 2 }
  claim if result is some(typical) {
    (any low in sightings { Curl.of(low.turning) == curl and low.share() <= typical })
      and (any high in sightings { Curl.of(high.turning) == curl and high.share() >= typical })
  }

  sorted = shares(sightings, curl).sorted()
  if sorted.size < fewest_sightings { return none }
  median = (sorted[(sorted.size - 1) / 2] + sorted[sorted.size / 2]) / 2
  proof middle_is_median(sorted, median)
  median
}

// By how many percent a tightly curled river looks shorter than a gentle one of the same length.
// It's negative if curls make a river look longer.
pub fn shortening(sightings: [Sighting]) -> Int? {
  spec of_gentle = typical_share(sightings, :gentle)
  spec of_tight = typical_share(sightings, :tight)
  claim (result is none) == (of_gentle is none or of_tight is none)

  // It's the drop from the gentle rivers' median to the tight ones', to the nearest percent.
  claim if result is some(figure) and of_gentle is some(from) and of_tight is some(to) {
    2 * (figure * from - 100 * (from - to)).abs() <= from
  }

  // Someone who misjudges every river in the same proportion is never told that curls fool them.
  claim if sightings.all(sighting => sighting.share() == sightings[0].share()) {
    (result else 0) == 0
  }

  gentle = try typical_share(sightings, :gentle)
  tight = try typical_share(sightings, :tight)
  (200 * (gentle - tight) + gentle).floor_div(2 * gentle)
}

// Curls are only said to shorten a river if some tight one looked shorter than some gentle one, and
// likewise to lengthen it.
pub proof fn the_sign_has_evidence(sightings: [Sighting]) {
  claim if (shortening(sightings) else 0) > 0 { looked_shorter(sightings, :tight, :gentle) }
  claim if (shortening(sightings) else 0) < 0 { looked_shorter(sightings, :gentle, :tight) }
}

spec fn looked_shorter(sightings: [Sighting], curl: Curl, than: Curl) -> Bool {
  any a in sightings {
    any b in sightings {
      is_of_kind(a, curl) and is_of_kind(b, than) and a.share() < b.share()
    }
  }
}

// If every tight river looked at least `drop` percent shorter than every gentle one, then the
// record says at least that much.
pub proof fn a_steady_effect_is_reported(
  sightings: [Sighting],
  gentle: Share,
  tight: Share,
  drop: Int,
) {
  require every seen in sightings {
    if is_of_kind(seen, :gentle) { seen.share() >= gentle }
  }

  require every seen in sightings {
    if is_of_kind(seen, :tight) { seen.share() <= tight }
  }

  require 100 * tight <= (100 - drop) * gentle
  claim if shortening(sightings) is some(figure) { figure >= drop }

  if typical_share(sightings, :gentle) is some(from)
      and typical_share(sightings, :tight) is some(to) {
    prove 100 * to <= (100 - drop) * from
  }
}

// A ribbon is a whole number of links, so the shares of someone with a steady eye aren't quite
// equal. They're still never told that curls fool them, if their ribbons are 30 km or more and they
// see at least a fifth of each river. `eye` is how long a river looks, in millionths of its length.
pub proof fn a_steady_eye_is_never_blamed(sightings: [Sighting], eye: Int) {
  require eye >= 200_000
  require every seen in sightings { seen.given >= 300 and is_nearest_ribbon(seen, eye) }
  claim (shortening(sightings) else 0) == 0

  prove every seen in sightings { is_close(seen.share(), eye) }
}

spec fn is_nearest_ribbon(seen: Sighting, eye: Int) -> Bool {
  (1_000_000 * seen.given - eye * seen.actual).abs() <= 500_000
}
