// A river is one line in two shapes: the ink that it's written in, and its course on the map.
import ./line { Length, Line }
import ./point { Point }

pub const min_length = 200

// Beyond its own first few links, no part of a river comes within `end_gap` of either end. So the
// source and the mouth can't meet in a ring, or hide in the river's side.
const end_links = 16
const end_gap = 6.0

// `wobble` is how many degrees the course may waver without meaning to bend.
pub type River {
  pub readonly name: Text,
  pub readonly ink: Line,
  pub readonly course: Line,
  wobble: F64,
}
  claim @ink.length() == @course.length() and @course.length() >= min_length
  claim every i in end_links..@course.points.size { are_apart(@course.start(), @course.points[i]) }
  claim every i in 0..@course.points.size - end_links {
    are_apart(@course.end(), @course.points[i])
  }

fn are_apart(a: Point, b: Point) -> Bool { a.squared_distance(b) >= end_gap * end_gap }

pub fn has_clear_source(course: Line) -> Bool {
  course.points.size <= end_links
    or course.points[end_links..].all(point => are_apart(course.start(), point))
}

// This is none if the course is too short, or if one of its ends isn't clear of the rest of it.
pub fn River.of(name: Str, pen_path: [Point], take course: Line, wobble: F64 = 0.0) -> River? {
  require pen_path.size > 0
  claim if result is some(river) { identical(river.course, course) }

  if course.length() < min_length or not has_clear_source(course) { return none }
  (points, mouth) = (course.points[..], course.end())
  if not points[..points.size - end_links].all(point => are_apart(mouth, point)) { return none }
  River { name, ink: Line.along(pen_path, course.length()), course, wobble }
}

pub fn River.length(self) -> Length { @course.length() }
pub fn River.span(self) -> F64 { @course.span() }

// How far the river turns in all, in whole degrees. That doesn't depend on its size.
pub fn River.turning(self) -> Int {
  @course.turning(wobble: @wobble).round().to_int_clamped(0, 1_000_000)
}

// A river that turns more, in the same length, has tighter curls.
pub table Curl | label: Str {
  gentle       | "Gentle bends"
  winding      | "Winding"
  tight        | "Tight curls"
}

pub const winding_from = 3 * 360
pub const tight_from = 6 * 360

pub fn Curl.of(turning: Int) -> Curl {
  if turning < winding_from { :gentle } else if turning < tight_from { :winding } else { :tight }
}

pub fn River.curl(self) -> Curl { Curl.of(@turning()) }
