// Whether a river's banks keep its reaches apart. A *reach* is any part of its course. A line can't
// branch, but water has a width, so two reaches that run side by side are drawn as one, with
// a *fork* where they part. A *gap* is such a width, in links.
import ./layout { Layout, Stage, full_width }
import ./line { Line }
import ./point { Point }

// The water is widest, for the size of its river, on the smallest map. This is as narrow as an
// upright phone's, and as low as site/round.css leaves it at 320 by 568.
pub const smallest_stage = Stage { width: 320.0, height: 236.0 }

// A scribble is judged for forks at two gaps, of 300 m and 800 m. On a large map, a small river's
// water is only about as wide as the narrow one.
pub const narrow_gap = 3

// This is also how far apart the reaches of a made-up river are kept, so water of up to this width
// suits both kinds of river. A change to it would change the rivers of every journey.
pub const wide_gap = 8

// Reaches are compared at every fifth joint.
const pace = 5

pub type Gap = Int where 1 <= it <= 1000

// How many links apart two reaches have to be for land to show between them on that map, with the
// water at its full width.
pub fn gap_for(course: Line) -> Gap {
  scale = Layout([course], smallest_stage).scale
  (full_width(scale) / scale).ceil().to_int_clamped(1, 1000)
}

// How near two separate reaches of the course come to each other, in links. A scribble that crosses
// itself gets the least that a made-up river can have, or less if it would fork in such water.
pub fn clearance_of(course: Line) -> F64 {
  claim result >= 3.0
  claim every gap in 4..8 { F64(gap) > result or not seems_to_fork(course, gap) }

  // Narrower water forks after a shorter run, so passing at the wide gap says nothing of these.
  for gap in narrow_gap + 1..wide_gap {
    if has_fork(course, gap) { return F64(gap - 1) }
  }

  var nearest = F64(course.length())
  for one in 0..course.points.size by 2 {
    invariant not nearest.is_nan()

    for other in one + 2..course.points.size by 2 {
      invariant not nearest.is_nan()

      apart = course.points[one].distance(course.points[other])
      if 1.5 * apart < F64(other - one) { nearest = min(nearest, apart) }
    }
  }

  max(nearest, F64(wide_gap))
}

spec fn is_within(a: Point, b: Point, gap: Gap) -> Bool {
  (b.x - a.x) * (b.x - a.x) + (b.y - a.y) * (b.y - a.y) < F64(gap) * F64(gap)
}

// Whether two boats that set out from different places can stay within `gap` of each other for four
// times that distance. One goes downstream, and the other goes either way. If they pass, they've
// found a hairpin, whose tip would look like a third end. Reaches that cross, or meet in a corner,
// at more than about 25 degrees part in time.
pub spec fn seems_to_fork(course: Line, gap: Gap) -> Bool {
  (last, paces) = (course.length() / 5, (4 * gap + 4) / 5)
  any one in 0..=last {
    any other in one + paces..=last {
      keep_abreast(course.points, one, other, -1, paces, gap)
        or keep_abreast(course.points, one, other, 1, paces, gap)
    }
  }
}

// Whether that's so of a boat from `one` and a boat from somewhere before `limit`.
spec fn forks_from(course: Line, one: Int, limit: Int, gap: Gap) -> Bool {
  paces = (4 * gap + 4) / 5
  any other in one + paces..limit {
    keep_abreast(course.points, one, other, -1, paces, gap)
      or keep_abreast(course.points, one, other, 1, paces, gap)
  }
}

spec fn keep_abreast(
  points: [Point],
  one: Int,
  other: Int,
  way: Int,
  paces: Int,
  gap: Gap,
) -> Bool {
  opaque

  // The boats have to be close as they set out.
  claim if result and paces >= 0 {
    0 <= 5 * one < points.size
      and 0 <= 5 * other < points.size
      and is_within(points[5 * one], points[5 * other], gap)
  }

  every gone in 0..=paces {
    (here, there) = (5 * (one + gone), 5 * (other + way * gone))
    0 <= here < points.size
      and 0 <= there < points.size
      and is_within(points[here], points[there], gap)
  }
}

pub fn has_fork(course: Line, gap: Gap) -> Bool {
  claim result == seems_to_fork(course, gap)

  first_meeting(course, gap) is not none
}

// Two links that lie side by side, one from each reach of a fork. The later is the one that
// completes it.
pub data Meeting { earlier: Int, later: Int }

pub fn sooner(one: Meeting?, other: Meeting?) -> Meeting? {
  first = one else return other
  if other is some(second) and second.later < first.later { other } else { one }
}

// Where the first fork that shows at this gap is complete.
pub fn first_meeting(course: Line, gap: Gap) -> Meeting? {
  claim (result is not none) == seems_to_fork(course, gap)

  (last, paces) = (course.length() / pace, (4 * gap).ceil_div(pace))
  var first: Meeting? = none
  for one in 0..=last {
    spec was_found = first is not none
    for other in one + paces..=last {
      invariant (first is not none) == (was_found or forks_from(course, one, other, gap))

      // Nearly all pairs of places are far apart, and this is the quick way to pass over them.
      if not are_close(course.points[pace * one], course.points[pace * other], gap) { continue }
      if run_together(course.points, one, other, -1, paces, gap) {
        first = sooner(first, Meeting { earlier: pace * one, later: pace * other })
      } else if run_together(course.points, one, other, 1, paces, gap) {
        first =
          sooner(first, Meeting { earlier: pace * (one + paces), later: pace * (other + paces) })
      }
    }
  }

  first
}

fn run_together(points: [Point], one: Size, other: Size, way: Int, paces: Size, gap: Gap) -> Bool {
  require way == 1 or way == -1
  claim result == keep_abreast(points, one, other, way, paces, gap)

  for gone in 0..=paces {
    here = points.get(pace * (one + gone)) else return false
    there = points.get(pace * (other + way * gone)) else return false
    if not are_close(here, there, gap) { return false }
  }

  true
}

// Whether the rest of the river keeps `gap` away from its source. The source's own reach is left
// out, for twice that distance.
pub spec fn shows_source(course: Line, gap: Gap) -> Bool {
  every link in 2 * gap..=course.length() {
    not is_within(course.points[0], course.points[link], gap)
  }
}

pub spec fn shows_mouth(course: Line, gap: Gap) -> Bool {
  last = course.length()
  every link in 2 * gap..=last {
    not is_within(course.points[last], course.points[last - link], gap)
  }
}

pub fn hides_source(course: Line, gap: Gap) -> Bool {
  claim result == not shows_source(course, gap)

  for link in 2 * gap..=course.length() {
    if are_close(course.start(), course.points[link], gap) { return true }
  }

  false
}

pub fn hides_mouth(course: Line, gap: Gap) -> Bool {
  claim result == not shows_mouth(course, gap)

  for link in 2 * gap..=course.length() {
    if are_close(course.end(), course.points[course.length() - link], gap) { return true }
  }

  false
}

fn are_close(a: Point, b: Point, gap: Gap) -> Bool { a.squared_distance(b) < F64(gap) * F64(gap) }
