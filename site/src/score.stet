// Guesses, and how they're scored. Every kind of guess comes down to two lengths, and only their
// proportion matters.
import json { Json }
import ./line { Length }

pub const full_marks = 100
const points_per_percent = 2

pub type Kind = ribbon | flag | pick
pub Kind is Json

// For a ribbon, `given` is its length and `actual` is the river's. For a flag, `given` is how far
// it stands from the source. For a pick between two rivers, `given` is the length of the one that
// was picked, and `actual` is that of the longer.
pub data Guess { kind: Kind, given: Length, actual: Length }
pub Guess is Json

// The length that the guess stands for. A flag says that the river is twice as long as its part
// above the flag.
pub fn Guess.estimate(self) -> Int {
  claim result == if @kind == :flag { 2 * @given } else { @given }

  match @kind {
    :flag => @given * 2
    :ribbon | :pick => @given
  }
}

pub fn Guess.percent_off(self) -> Int { percent_off(@estimate(), @actual) }
pub fn Guess.points(self) -> Int { points(@estimate(), @actual) }
pub fn Guess.is_short(self) -> Bool { @estimate() < @actual }

// The error as a share of the true length, to the nearest whole percent.
fn percent_off(estimate: Int, actual: Length) -> Int {
  (200 * (estimate - actual).abs() + actual) / (2 * actual)
}

fn points(estimate: Int, actual: Length) -> Int {
  max(0, full_marks - points_per_percent * percent_off(estimate, actual))
}

pub proof fn scored_by_proportional_error(guess: Guess) {
  spec error = (guess.estimate() - guess.actual).abs()
  claim 2 * (guess.percent_off() * guess.actual - 100 * error).abs() <= guess.actual
  claim guess.points() == max(0, 100 - 2 * guess.percent_off())
  claim 0 <= guess.points() <= 100
  claim if error == 0 { guess.points() == 100 }
}

// Nobody scores less than someone who was further out, in proportion, whatever the size of either
// river and whichever side either missed on. So equal proportions get equal points.
pub proof fn closer_never_scores_less(a: Guess, b: Guess) {
  require (a.estimate() - a.actual).abs() * b.actual <= (b.estimate() - b.actual).abs() * a.actual
  claim a.points() >= b.points()

  rounding_keeps_order(
    (a.estimate() - a.actual).abs(),
    a.actual,
    a.percent_off(),
    (b.estimate() - b.actual).abs(),
    b.actual,
    b.percent_off(),
  )
}

// If a / m is at most b / n, then so is the percentage p that it rounds to, compared with q.
proof fn rounding_keeps_order(a: Int, m: Int, p: Int, b: Int, n: Int, q: Int) {
  require m > 0 and n > 0 and a * n <= b * m
  require 2 * m * p <= 200 * a + m and 200 * b + n < 2 * n * (q + 1)
  claim p <= q

  prove 2 * m * p * n <= (200 * a + m) * n
}
