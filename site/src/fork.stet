// Where a course seems to fork, and which two of its reaches run together there.
import ./banks { Meeting, first_meeting, narrow_gap, seems_to_fork, sooner, wide_gap }
import ./line { Line, first_touch }
import ./point { Point }

// A reach runs from one link of a line to another.
pub data Reach { from: Int, to: Int }
pub data Fork { earlier: Reach, later: Reach }

// The fork that's complete nearest to the source. A stub that's lost in wide water stands out in
// narrow water, so it's judged at two widths.
pub fn first_fork(course: Line) -> Fork? {
  claim (result is not none)
    == (seems_to_fork(course, 3)
      or seems_to_fork(course, 8)
      or first_retrace(course.points) is not none)

  meeting = sooner(first_meeting(course, wide_gap), first_meeting(course, narrow_gap))
  reaches_at(try sooner(meeting, first_retrace(course.points)), course.points)
}

const retraced_links = 25

// A river may cross itself. But one that ran along on top of itself would hide some of its length,
// and would seem to fork.
fn first_retrace(points: [Point]) -> Meeting? {
  var first: Meeting? = none, run = List<Meeting>()
  for earlier in 0..points.size {
    if first_touch(points, earlier, 3.0) is some(later) {
      run.push(Meeting { earlier, later })
    } else {
      run.clear()
    }

    if run.size >= retraced_links {
      first = sooner(first, run[run.size - retraced_links..].max_by(meeting => meeting.later))
    }
  }

  first
}

// The whole of the two reaches that meet here, from where they come together to where they part. In
// a hairpin, they come together at the tip.
fn reaches_at(meeting: Meeting, points: [Point]) -> Fork {
  var earlier = Reach { from: meeting.earlier, to: meeting.earlier }
  var later = Reach { from: meeting.later, to: meeting.later }
  var beside = meeting.earlier
  while later.from > earlier.to {
    beside = link_beside(points[later.from - 1], beside, points[..later.from]) else break
    later.from -= 1
    earlier.take_in(beside)
  }

  beside = meeting.earlier
  while later.to + 1 < points.size {
    beside = link_beside(points[later.to + 1], beside, points[..=later.from]) else break
    later.to += 1
    earlier.take_in(beside)
  }

  Fork { earlier, later }
}

fn Reach.take_in(edit self, link: Int) { (@from, @to) = (min(@from, link), max(@to, link)) }

// Of the links around `near`, the closest to `place`, unless there's room for land between.
fn link_beside(place: Point, near: Int, points: [Point]) -> Int? {
  links = [near, near - 1, near + 1, near - 2, near + 2].filter(link => 0 <= link < points.size)
  closest = try links.min_by(link => points[link].distance(place))
  if points[closest].distance(place) < F64(wide_gap) { closest } else { none }
}
