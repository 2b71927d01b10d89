// A line is a chain of links, each of which is one unit long. A shape only says which way each link
// heads, so no change of shape can stretch the line, break it or give it a branch.
import math { pi, tau }
import ./point { Bounds, Point }

pub const max_length = 4000

// A length is a count of links. On the map, a link is 100 meters.
pub type Length = Int where 1 <= it <= max_length

// The points are the joints of the chain, in order, and the first is at the origin.
pub type Line { pub readonly headings: List<F64>, pub readonly points: List<Point> }
  claim 1 <= @headings.size <= max_length
  claim @points.size == @headings.size + 1
  claim every i in 0..@headings.size { is_link(@points[i], @points[i + 1]) }
  claim every i, point in @points { is_within_reach(point, i) }
  // A line that has been pulled straight reaches exactly as far as it's long.
  claim if @headings.all(heading => heading == 0.0) { lies_straight(@points) }

// Whether two points are one unit apart, allowing for rounding.
spec fn is_link(a: Point, b: Point) -> Bool {
  opaque

  ((b.x - a.x) * (b.x - a.x) + (b.y - a.y) * (b.y - a.y) - 1.0).abs() <= 1e-9
}

// A loose bound, which is enough to keep rounding small.
spec fn is_within_reach(point: Point, links: Size) -> Bool {
  opaque

  point.x.abs() <= 2.0 * F64(links) and point.y.abs() <= 2.0 * F64(links)
}

pub spec fn lies_straight(points: [Point]) -> Bool {
  every i, point in points { is_due_east(point, i) }
}

spec fn is_due_east(point: Point, links: Size) -> Bool {
  opaque

  point.x == F64(links) and point.y == 0.0
}

// Each heading is in radians, clockwise from east.
pub fn Line.new(take headings: List<F64>) -> Line {
  require 1 <= headings.size <= max_length
  claim identical(result.headings, headings)

  var points: List<Point> = [Point {}]
  for done, heading in headings {
    invariant points.size == done + 1

    // Each joint is near enough to the origin for the next to be placed accurately.
    invariant every i, point in points { is_within_reach(point, i) }

    // The line is straight for as long as its headings are.
    invariant if headings[..done].all(earlier => earlier == 0.0) { lies_straight(points) }

    // Every link so far is one unit long.
    invariant every i in 0..done { is_link(points[i], points[i + 1]) }

    points.push(next_joint(points[done], done, heading))
  }

  Line { headings, points }
}

// `joint` is at the end of `done` links.
fn next_joint(joint: Point, done: Size, heading: F64) -> Point {
  proved require done < max_length and is_within_reach(joint, done)
  claim is_link(joint, result)
  claim is_within_reach(result, done + 1)
  claim if heading == 0.0 and is_due_east(joint, done) { is_due_east(result, done + 1) }

  (x, y) = (heading.cos(), heading.sin())
  prove if heading == 0.0 { x == 1.0 and y == 0.0 }
  prove F64(done) + 1.0 == F64(done + 1)
  stepped(joint, unit_step(x, y))
}

fn stepped(joint: Point, step: Point) -> Point {
  proved require joint.x.abs() <= 1e4 and joint.y.abs() <= 1e4
  proved require step.x.abs() <= 1.25 and step.y.abs() <= 1.25
  proved require (step.x * step.x + step.y * step.y - 1.0).abs() <= 1e-14
  claim is_link(joint, result)
  claim if step.x == 1.0 and step.y == 0.0 { result.x == joint.x + 1.0 and result.y == joint.y }
  claim result.x.abs() <= joint.x.abs() + 1.5 and result.y.abs() <= joint.y.abs() + 1.5

  next = Point { x: joint.x + step.x, y: joint.y + step.y }

  // This close to the origin, adding the step rounds off very little of it.
  prove (next.x - joint.x - step.x).abs() <= 1e-11 and (next.y - joint.y - step.y).abs() <= 1e-11
  next
}

// Dividing by the length makes a step one unit long, however accurate sin and cos may be. One that
// came from a heading that isn't a number goes east.
fn unit_step(x: F64, y: F64) -> Point {
  claim (result.x * result.x + result.y * result.y - 1.0).abs() <= 1e-14
  claim result.x.abs() <= 1.25 and result.y.abs() <= 1.25
  claim if x == 1.0 and y == 0.0 { result.x == 1.0 and result.y == 0.0 }

  if not (x.abs() <= 1.0 and y.abs() <= 1.0) { return Point { x: 1.0 } }
  length = (x * x + y * y).sqrt()
  if length < 0.9 { return Point { x: 1.0 } }
  Point { x: x / length, y: y / length }
}

// A line of the given length that has the same shape as `path`, whatever the size of that is.
pub fn Line.along(path: [Point], length: Length) -> Line {
  claim result.length() == length

  marks = spaced_evenly(path, length)
  Line(List.filled_by(length, i => (marks[i + 1] - marks[i]).angle()))
}

pub fn Line.length(self) -> Length { @headings.size }
pub fn Line.start(self) -> Point { @points[0] }
pub fn Line.end(self) -> Point { @points[@headings.size] }
pub fn Line.bounds(self) -> Bounds { Bounds.around(@points) }

// How far the line reaches from west to east.
pub fn Line.span(self) -> F64 {
  claim any west in @points {
    any east in @points {
      result == east.x - west.x and @points.all(point => west.x <= point.x <= east.x)
    }
  }

  @bounds().width()
}

// The sum of all its bends, left and right alike, in degrees. A turn back of less than `wobble`
// degrees doesn't start a new bend.
pub fn Line.turning(self, wobble: F64 = 0.0) -> F64 {
  // `bend` is how far the present bend has got, and `since` is the turn since it got there.
  var total = 0.0, bend = 0.0, since = 0.0
  for i in 1..@headings.size {
    since += shortest_turn(@headings[i] - @headings[i - 1])
    if since * bend >= 0.0 {
      (bend, since) = (bend + since, 0.0)
    } else if since.abs() >= wobble.to_radians() {
      total += bend.abs()
      (bend, since) = (since, 0.0)
    }
  }

  (total + bend.abs()).to_degrees()
}

// The same direction as `angle`, but no more than half a turn either way.
pub fn shortest_turn(angle: F64) -> F64 { (angle + pi).floor_mod(tau) - pi }

// The first link at which a line comes back within `gap` of one of its points. The next few are
// always close to it, so they don't count.
pub fn first_touch(points: [Point], from: Int, gap: F64) -> Int? {
  var later = from + 14
  while later < points.size {
    room = points[from].distance(points[later]) - gap
    if room < 0.0 { return later }

    // A link is one unit long, so it takes this many of them to come near.
    later += room.to_int_clamped(1, points.size)
  }

  none
}

pub fn path_length(path: [Point]) -> F64 {
  var total = 0.0
  for i in 1..path.size { total += path[i - 1].distance(path[i]) }
  total
}

// Whether `part` is `whole` with nothing changed but its end taken off. Its last step may stop
// short.
pub spec fn is_start_of(part: [Point], whole: [Point]) -> Bool {
  last = part.size - 1
  identical(part, whole)
    or (0 <= last < whole.size
      and identical(part[..last], whole[..last])
      and (identical(part[last], whole[last])
        or last > 0 and any share: F64 {
          0.0 <= share <= 1.0 and identical(part[last], whole[last - 1].toward(whole[last], share))
        }))
}

// The first `length` of `path`. It stops at a point of the path that's within half a link of there,
// so that its last step is long enough to have a direction.
pub fn shortened(path: [Point], length: F64) -> List<Point> {
  claim is_start_of(result, path)

  var left = length
  for i in 1..path.size {
    step = path[i - 1].distance(path[i])
    if left < 0.5 { return path[..i].list() }
    if left < step {
      return path[..i].list() + [path[i - 1].toward(path[i], left / step)]
    }

    left -= step
  }

  path.list()
}

// The points that cut `path` into `count` parts of equal length, including both of its ends.
pub fn spaced_evenly(path: [Point], count: Length) -> List<Point> {
  require path.size > 0
  claim result.size == count + 1

  spacing = path_length(path) / F64(count)
  var marks = List<Point>(), at = 0, passed = 0.0
  for i in 0..count {
    wanted = spacing * F64(i)
    while at + 2 < path.size and passed + path[at].distance(path[at + 1]) < wanted {
      passed += path[at].distance(path[at + 1])
      at += 1
    }

    (from, to) = (path[at], path[min(at + 1, path.size - 1)])
    marks.push(from.toward(to, (wanted - passed) / max(from.distance(to), 1e-9)))
  }

  marks.push(path[path.size - 1])
  marks
}

// Rounds off a path's corners, more so with each pass, and leaves its ends where they are.
pub fn smoothed(take path: List<Point>, passes: Int) -> List<Point> {
  claim result.size == path.size

  var points = path
  for _ in 0..passes {
    var before = points.first() else break
    for i in 1..points.size - 1 {
      here = copy points[i]
      points[i] = here * 0.5 + (before + points[i + 1]) * 0.25
      before = here
    }
  }

  points
}
