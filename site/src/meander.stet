// Makes up rivers. Like a real one, each swings its heading smoothly from side to side of a valley
// that wanders too.
import math { pi, tau }
import random { Rng }
import ./banks { wide_gap }
import ./handwriting
import ./line { Line, first_touch }
import ./point { Point }
import ./river { Curl, River }

pub type MadeLength = Int where 900 <= it <= 1800

// The swing is how far the heading strays from the valley's, in degrees.
data Habit { fewest_bends: Int, most_bends: Int, least_swing: F64, most_swing: F64 }

table habit(curl: Curl) -> Habit {
  :gentle  => Habit { fewest_bends: 5, most_bends: 8, least_swing: 45.0, most_swing: 90.0 }
  :winding => Habit { fewest_bends: 8, most_bends: 12, least_swing: 65.0, most_swing: 125.0 }
  :tight   => Habit { fewest_bends: 13, most_bends: 19, least_swing: 85.0, most_swing: 120.0 }
}

// Tries courses until one passes its checks, which usually takes a handful.
pub fn make_river(curl: Curl, length: MadeLength, edit rng: Rng) -> River {
  claim result.length() == length and result.curl() == curl

  name = handwriting.river_name(edit rng)
  pen_path = handwriting.written(name, edit rng)
  loop {
    course = propose_course(habit(curl), length, edit rng)
    if not reaches_the_coast(course) or crowds_itself(course.points) { continue }
    river = River.of(name, pen_path, course) else continue
    if river.curl() == curl { return river }
  }
}

fn propose_course(habit: Habit, length: MadeLength, edit rng: Rng) -> Line {
  claim result.length() == length

  count = rng.between(habit.fewest_bends, habit.most_bends)
  (swings, ends) = (swings_between_bends(habit, count, edit rng), bend_ends(count, edit rng))
  (wander, waves, phase) = (0.3 + 0.6 * rng.float(), 0.8 + 1.2 * rng.float(), tau * rng.float())
  Line(List.filled_by(length, link => {
    along = (F64(link) + 0.5) / F64(length)
    bend = ends.partition_point(end => end <= along) - 1
    within = (along - ends[bend]) / (ends[bend + 1] - ends[bend])
    swing = swings[bend] + (swings[bend + 1] - swings[bend]) * (1.0 - (pi * within).cos()) / 2.0

    // The valley straightens out toward the sea.
    swing + wander * (tau * waves * along + phase).sin() * min(1.0, 6.0 * (1.0 - along))
  }))
}

// The heading at each place where one bend gives way to the next. The first and last are east.
fn swings_between_bends(habit: Habit, count: Int, edit rng: Rng) -> List<F64> {
  var swings: List<F64> = [0.0], side = if rng.chance(0.5) { 1.0 } else { -1.0 }
  for _ in 1..count {
    degrees = habit.least_swing + (habit.most_swing - habit.least_swing) * rng.float()
    swings.push(side * degrees.to_radians())
    side = -side
  }

  swings + [0.0]
}

// Where the bends begin and end, as shares of the river's length, from 0 to 1. They grow or shrink
// along the way, so that the middle of the course is seldom the middle of the map.
fn bend_ends(count: Int, edit rng: Rng) -> List<F64> {
  growth = 2.0 * rng.float() - 1.0
  var ends: List<F64> = [0.0], total = 0.0
  for bend in 0..count {
    total += (growth * F64(bend) / F64(count) + 0.7 * rng.float()).exp()
    ends.push(total)
  }

  ends.map(end => end / total)
}

// The sea is to the east, so only the river's last stretch may come near it.
pub fn reaches_the_coast(course: Line) -> Bool {
  inland = course.points[..max(0, course.points.size - 24)]
  inland.all(point => point.x < course.end().x - 12.0)
}

// A change to this check would change the rivers of journeys that are under way.
fn crowds_itself(points: [Point]) -> Bool {
  for i in 0..points.size {
    if first_touch(points, i, F64(wide_gap)) is not none { return true }
  }

  false
}
