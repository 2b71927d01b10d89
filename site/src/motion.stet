// The shapes that a river passes through, from handwriting to its course and then to a straight
// line. Each is a Line with as many links as the river has.
import math { pi, tau }
import ./line { Line, shortest_turn, smoothed }
import ./river { River }

// Goes from 0 to 1 as `share` does, starting and stopping gently.
pub fn eased(share: F64) -> F64 {
  t = share.clamp(0.0, 1.0)
  t * t * (3.0 - 2.0 * t)
}

// The handwriting, when `share` of its relaxing is done. The source lets go first.
pub fn loosened(river: River, share: F64) -> Line {
  claim result.length() == river.length()
  claim if share >= 1.0 { identical(result, river.course) }

  if share >= 1.0 { return river.course }
  if share <= 0.0 { return river.ink }
  length = river.length()
  blend = List.filled_by(length + 1, i => {
    own_share = eased(share * 1.3 - 0.3 * F64(i) / F64(length))
    river.ink.points[i].toward(river.course.points[i], own_share)
  })

  // The blend is shorter than either shape, so it only lends its shape to a line of full length.
  Line.along(smoothed(blend, (60.0 * (pi * share).sin()).to_int_clamped(0, 60)), length)
}

// The river, when `share` of the pull is done. Its bends are drawn out one at a time from the
// source, and those that are still to come keep their shape.
pub fn pulled(river: River, share: F64) -> Line {
  claim result.length() == river.length()
  claim if share >= 1.0 { result.headings.all(heading => heading == 0.0) }

  if share >= 1.0 { return Line(List.filled(river.length(), 0.0)) }
  (slack, ends) = (unwound(river.course.headings), bend_ends(river.course.headings))
  front = in_tugs(share * F64(ends.size))
  Line(List.filled_by(river.length(), link => {
    bend = ends.partition_point(end => end <= link) - 1
    place = F64(bend) + F64(link - ends[bend]) / F64(ends[bend + 1] - ends[bend])
    slack[link] * (1.0 - eased(front - place))
  }))
}

// The straight river, shivering like a string that has just come taut. It's still once `share`
// is 1.
pub fn plucked(river: River, share: F64) -> Line {
  claim result.length() == river.length()
  claim if share >= 1.0 { result.headings.all(heading => heading == 0.0) }

  if share >= 1.0 { return pulled(river, 1.0) }
  swing = 0.035 * (1.0 - share) * (1.0 - share) * (4.0 * tau * share).sin()
  length = river.length()
  Line(List.filled_by(length, link => swing * (pi * (F64(link) + 0.5) / F64(length)).cos()))
}

pub fn bend_count(river: River) -> Int { bend_ends(river.course.headings).size - 1 }

// Slows down at each whole number, so that every bend gets a tug of its own.
fn in_tugs(place: F64) -> F64 { place - 0.7 * (tau * place).sin() / tau }

// The first link of each bend, and then the number of links. A bend ends where the line begins to
// turn the other way, or when it has gone most of the way round a loop.
fn bend_ends(headings: [F64]) -> List<Int> {
  var ends: List<Int> = [0], turned = 0.0
  for link in 1..headings.size {
    turn = shortest_turn(headings[link] - headings[link - 1])
    if (turn * turned < 0.0 and turned.abs() > 0.4) or turned.abs() > 1.5 * pi {
      ends.push(link)
      turned = 0.0
    }

    turned += turn
  }

  ends + [headings.size]
}

// The same directions, each as an angle that's near to east. A loop has to come undone somewhere,
// so the angle jumps by a whole turn once it's well past west. Jumping right at west would crumple
// a reach that wavers about that heading.
fn unwound(headings: [F64]) -> List<F64> {
  var angles = List<F64>(), angle = 0.0
  for heading in headings {
    angle += shortest_turn(heading - angle)
    if angle.abs() > pi + 0.5 { angle = shortest_turn(angle) }
    angles.push(angle)
  }

  angles
}
