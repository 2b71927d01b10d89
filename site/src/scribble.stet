// A river that someone has drawn, and the code that carries it in a link.
import codec
import crc
import json { Json }
import math { tau }
import ./banks {
  gap_for, hides_mouth, hides_source, narrow_gap, seems_to_fork, shows_mouth, shows_source,
  wide_gap,
}
import ./fork { Fork, Reach, first_fork }
import ./line { Line, path_length, shortened, smoothed, spaced_evenly }
import ./person { Name }
import ./point { Point }
import ./river { River, has_clear_source, min_length }
import ./seal { sealed, unsealed }

// This keeps a link under about a thousand characters.
pub const most_ink = 3000

// A scribble is kept as strides of five links, each of which heads in one of 256 directions. So no
// code can describe a line that breaks or branches.
const stride_links = 5
type Strides = List<u8> where it.size <= most_ink / stride_links

// A hand shakes, and a pointer moves by whole pixels. This many degrees of that aren't a bend.
const hand_wobble = 20.0

pub type Scribble { pub readonly name: Name, strides: Strides }
pub Scribble is Json

// A scribble that has several flaws is refused for the first of these, so one that more drawing
// can't mend is never hidden by one that it can.
pub type Flaw = fork | hidden_source | too_short | hidden_mouth

// `path` is measured in links.
pub fn Scribble.traced(name: Name, path: [Point]) -> Scribble {
  count = (path_length(path) / F64(stride_links)).to_int_clamped(0, most_ink / stride_links)
  if count == 0 { return Scribble { name, strides: [] } }
  marks = spaced_evenly(path, count)
  Scribble { name, strides: List.filled_by(count, i => direction(marks[i + 1] - marks[i])) }
}

fn direction(step: Point) -> u8 {
  u8.wrap((step.angle() / tau * 256.0).round().to_int_clamped(-128, 128))
}

pub fn Scribble.length(self) -> Int { @strides.size * stride_links }
pub fn Scribble.is_brook(self) -> Bool { @length() < min_length }

// The pen's own path is the river's handwriting, and the same path relaxed is its course.
pub fn Scribble.river(self) -> River fails Flaw {
  claim if succeeds { result.length() == 5 * @strides.size }
  claim if succeeds { not seems_to_fork(result.course, wide_gap) }
  claim if succeeds { not seems_to_fork(result.course, narrow_gap) }
  claim if succeeds { shows_source(result.course, gap_for(result.course)) }
  claim if succeeds { shows_mouth(result.course, gap_for(result.course)) }

  if @strides.is_empty() { fail Flaw.too_short }
  pen = @pen()
  course = Line.along(relaxed(pen), pen.length())
  if first_fork(course) is not none { fail Flaw.fork }
  gap = gap_for(course)

  // `hides_source` goes by the width of this river's water, but passes over the source's own reach,
  // and so can miss a tiny curl there. `has_clear_source` is the rule for every river, which looks
  // closer in. `River.of` applies it too, but can't say which end it refused.
  if hides_source(course, gap) or not has_clear_source(course) { fail Flaw.hidden_source }
  if @is_brook() { fail Flaw.too_short }
  if hides_mouth(course, gap) { fail Flaw.hidden_mouth }
  River.of(@name, smoothed(pen.points, 4), course, wobble: hand_wobble) else fail Flaw.hidden_mouth
}

pub fn Scribble.flaw(self) -> Flaw? {
  _ = @river() catch flaw { return flaw }
  none
}

fn Scribble.pen(self) -> Line {
  require @strides.size > 0
  claim result.length() == 5 * @strides.size

  Line(List.filled_by(@length(), link => F64(@strides[link / stride_links]) * tau / 256.0))
}

// This has a point for each of the pen's.
fn relaxed(pen: Line) -> List<Point> { smoothed(pen.points, 30) }

// The course's first fork, with its reaches in links of the pen's own path.
pub fn Scribble.fork(self) -> Fork? {
  if @strides.is_empty() { return none }
  pen = @pen()
  shape = relaxed(pen)
  found = try first_fork(Line.along(shape, pen.length()))
  Fork { earlier: as_drawn(found.earlier, shape), later: as_drawn(found.later, shape) }
}

// Relaxing takes the most out of the sharpest corners, so a link of the course can be some way from
// the same link of the pen's.
fn as_drawn(reach: Reach, shape: [Point]) -> Reach {
  link_length = path_length(shape) / F64(shape.size - 1)
  Reach {
    from: shortened(shape, F64(reach.from) * link_length).size - 1,
    to: shortened(shape, F64(reach.to) * link_length).size - 1,
  }
}

// Tells this course from others, whatever it's called.
pub fn Scribble.id(self) -> Text { crc.crc32(0, @strides).hex(8) }

pub fn Scribble.code(self) -> Text {
  sealed([codec.base64_url(@name), codec.base64_url(@strides)])
}

pub fn Scribble.read(code: Str) -> Scribble? {
  [name, strides] = try unsealed(code) else return none
  name_bytes = try codec.from_base64_exact(name, codec.base64_url_safe)
  Scribble {
    name: try Name.of(try name_bytes.utf8()),
    strides: try Strides.of(try codec.from_base64_exact(strides, codec.base64_url_safe)),
  }
}
