// A river that someone has drawn, and the code that carries it in a link.
import codec
import crc
import json { Json }
import math { tau }
import ./banks {
  finest_gap, gap_for, hides_mouth, hides_source, seems_to_fork, shows_mouth, shows_source,
}
import ./fork { Reach, first_fork }
import ./layout { least_clearance }
import ./line { Line, path_length, shortened, smoothed, spaced_evenly }
import ./person { Name }
import ./point { Point }
import ./river { River, has_clear_source, min_length }

// This keeps a link under about a thousand characters.
pub const most_ink = 3000

// A scribble is kept as strides of five links, each of which heads in one of 256 directions. So no
// code can describe a gap or a fork.
const stride_links = 5
type Strides = List<u8> where it.size <= most_ink / stride_links

// A hand shakes, and a pointer moves by whole pixels. This many degrees of that aren't a bend.
const hand_wobble = 20.0

pub type Scribble { pub readonly name: Name, strides: Strides }
pub Scribble is Json

// A scribble that has several flaws is refused for the first of these, so one that more drawing
// can't mend is never hidden by one that it can.
pub type Flaw = doubles_back | hidden_source | too_short | hidden_mouth

// `path` is measured in links.
pub fn Scribble.traced(name: Name, path: [Point]) -> Scribble {
  count = (path_length(path) / F64(stride_links)).to_int_clamped(0, most_ink / stride_links)
  if count == 0 { return Scribble { name, strides: [] } }
  marks = spaced_evenly(path, count)
  Scribble { name, strides: List.filled_by(count, i => direction(marks[i + 1] - marks[i])) }
}

fn direction(step: Point) -> u8 {
  u8.wrap((step.angle() / tau * 256.0).round().to_int_clamped(-128, 128))
}

pub fn Scribble.is_brook(self) -> Bool { @strides.size * stride_links < min_length }

// The pen's own path is the river's handwriting, and the same path relaxed is its course.
pub fn Scribble.river(self) -> River fails Flaw {
  claim if succeeds { result.length() == 5 * @strides.size }
  claim if succeeds { not seems_to_fork(result.course, least_clearance) }
  claim if succeeds { not seems_to_fork(result.course, finest_gap) }
  claim if succeeds { shows_source(result.course, gap_for(result.course)) }
  claim if succeeds { shows_mouth(result.course, gap_for(result.course)) }

  if @strides.is_empty() { fail Flaw.too_short }
  pen = @pen()
  course = Line.along(relaxed(pen), pen.length())
  if first_fork(course) is not none { fail Flaw.doubles_back }
  gap = gap_for(course)
  if hides_source(course, gap) or not has_clear_source(course) { fail Flaw.hidden_source }
  if @is_brook() { fail Flaw.too_short }
  if hides_mouth(course, gap) { fail Flaw.hidden_mouth }
  River.of(@name, smoothed(pen.points, 4), course, wobble: hand_wobble) else fail Flaw.hidden_mouth
}

pub fn Scribble.flaw(self) -> Flaw? {
  _ = @river() catch flaw { return flaw }
  none
}

fn Scribble.pen(self) -> Line {
  require @strides.size > 0
  claim result.length() == 5 * @strides.size

  length = @strides.size * stride_links
  Line(List.filled_by(length, link => F64(@strides[link / stride_links]) * tau / 256.0))
}

// This has a point for each of the pen's.
fn relaxed(pen: Line) -> List<Point> { smoothed(pen.points, 30) }

// A part of the pen's path, as the shares of its length at which the part starts and ends.
pub data Stretch { from: F64, to: F64 }

// The earlier and the later of the two reaches that first run together.
pub fn Scribble.merged_reaches(self) -> (Stretch, Stretch)? {
  if @strides.is_empty() { return none }
  pen = @pen()
  shape = relaxed(pen)
  fork = try first_fork(Line.along(shape, pen.length()))
  (stretch_of(fork.earlier, shape), stretch_of(fork.later, shape))
}

// Relaxing takes the most out of the sharpest corners, so a link of the course can be some way from
// the same link of the pen's.
fn stretch_of(reach: Reach, shape: [Point]) -> Stretch {
  links = F64(shape.size - 1)
  link_length = path_length(shape) / links
  Stretch {
    from: F64(shortened(shape, F64(reach.from) * link_length).size - 1) / links,
    to: F64(shortened(shape, F64(reach.to) * link_length).size - 1) / links,
  }
}

// Tells this course from others, whatever it's called.
pub fn Scribble.id(self) -> Text { crc.crc32(0, @strides).hex(8) }

// The last part is a checksum, since a link that was cut short could pass for a shorter river.
pub fn Scribble.code(self) -> Text {
  body = "{codec.base64_url(@name)}.{codec.base64_url(@strides)}"
  "{body}.{checksum(body)}"
}

pub fn checksum(body: Str) -> Text { crc.crc32(0, body).hex(8) }

pub fn Scribble.read(code: Str) -> Scribble? {
  (body, sum) = code.cut_last('.')
  if checksum(body) != try sum { return none }
  (name, strides) = body.cut('.')
  name_bytes = try codec.from_base64_exact(name, codec.base64_url_safe)
  Scribble {
    name: try Name.of(try name_bytes.utf8()),
    strides: try Strides.of(try codec.from_base64_exact(try strides, codec.base64_url_safe)),
  }
}
