// Where things go on the stage. Everything here is in the stage's pixels, and a scale is the number
// of pixels to a link.
import ./line { Length, Line, max_length }
import ./point { Bounds, Point }

part proofs/layout

pub data Stage { width: F64 = 1200.0, height: F64 = 560.0 }

pub fn Stage.is_narrow(self) -> Bool { @width < 640.0 }

// The ribbon starts here.
pub fn Stage.pin(self) -> Point {
  Point { x: if @is_narrow() { 18.0 } else { 56.0 }, y: @height - max(52.0, @height * 0.17) }
}

// The ribbon rises to lane 0 for the pull, which leaves room for the bends that hang below it. The
// northern river of a pair is pulled in lane 1.
pub fn Stage.lane(self, number: Int) -> Point {
  Point { x: @pin().x, y: @height * (0.68 - 0.3 * F64(number)) }
}

// The width that a straight line may take up.
pub fn Stage.room(self) -> F64 { @width - 2.0 * @pin().x }

// How wide a river is at its mouth, where it's widest, with both of its banks.
pub fn full_width(scale: F64) -> F64 { (6.5 * scale).clamp(3.0, 11.0) + 1.8 }

// The same, but narrowed if need be for reaches that come within `clearance` links of each other.
pub fn river_width(scale: F64, clearance: F64) -> F64 {
  claim if 0.001 <= scale <= 1e6 and 1.0 <= clearance <= 1e6 { result < clearance * scale }

  min(full_width(scale), 0.9 * (clearance * scale))
}

// How a river's width is shared out. The water widens from the source to the mouth.
pub data Water { at_source: F64, at_mouth: F64, banks: F64 }

pub fn Water.new(width: F64) -> Water {
  banks = min(0.4 * width, 1.8)
  Water { at_source: 0.4 * (width - banks), at_mouth: width - banks, banks }
}

// A line as it's drawn, with its first point at `source`.
pub data Placed { shape: Line, source: Point, scale: F64 }

pub fn Placed.at(self, link: Int) -> Point { @source + @shape.points[link] * @scale }
pub fn Placed.mouth(self) -> Point { @at(@shape.length()) }

pub fn Placed.points(self) -> List<Point> {
  claim result.size == @shape.length() + 1
  claim every link, point in result { identical(point, @at(link)) }

  @shape.points.map(point => @source + point * @scale)
}

pub fn Placed.bounds(self) -> Bounds { Bounds.around(@points()) }

// Each link is drawn as long as the scale says, on a stage of any likely size. These are squares,
// in pixels.
pub proof fn drawn_to_scale(line: Placed, link: Int) {
  require 0 <= link < line.shape.length()
  require line.source.x.abs() <= 1e6 and line.source.y.abs() <= 1e6 and 0.0 <= line.scale <= 100.0

  spec (from, to) = (line.at(link), line.at(link + 1))
  spec (across, down) = (to.x - from.x, to.y - from.y)
  claim (across * across + down * down - line.scale * line.scale).abs() <= 1e-4

  scaled_link(line.shape.points[link], line.shape.points[link + 1], line.source, line.scale)
}

// Lines that are stacked from north to south, with their eastern edges level, and drawn as large as
// fits. They share one scale, so that they can be compared.
pub data Layout { stage: Stage, center: Point, scale: F64, lines: List<Placed> }

pub fn Layout.new(shapes: [Line], stage: Stage) -> Layout {
  claim result.lines.size == shapes.size
  claim every i, shape in shapes {
    identical(result.lines[i].shape, shape) and identical(result.lines[i].scale, result.scale)
  }

  boxes = shapes.map(shape => shape.bounds())
  is_alone = shapes.size == 1
  gaps = F64(shapes.size - 1) * stack_gap
  width = boxes.map(box => box.width()).max() else 1.0
  height = boxes.sum(box => box.height())
  free_width = stage.width * (if stage.is_narrow() { 0.82 } else { 0.62 })
  free_height = max(stage.height * (if is_alone { 0.52 } else { 0.72 }) - gaps, 20.0)
  scale = min(free_width / max(width, 1.0), free_height / max(height, 1.0))

  center = Point { x: stage.width * 0.48, y: stage.height * (if is_alone { 0.43 } else { 0.54 }) }
  var lines = List<Placed>(), top = center.y - (height * scale + gaps) / 2.0
  for i, shape in shapes {
    source = Point {
      x: center.x + (width / 2.0 - boxes[i].right) * scale,
      y: top - boxes[i].top * scale,
    }

    lines.push(Placed { shape, source, scale })
    top += boxes[i].height() * scale + stack_gap
  }

  Layout { stage, center, scale, lines }
}

const stack_gap = 52.0

// Where a place on the map is, when the map is drawn at another scale.
pub fn Layout.zoomed(self, place: Point, scale: F64) -> Point {
  @center.toward(place, scale / @scale)
}

// Once the ribbon is into the last part of its room, the map draws back as it grows. So the ribbon
// never runs out of room, and the stage's edge gives no hint of the answer.
const elastic_share = 0.4

pub fn Layout.scale_for_ribbon(self, links: Int) -> F64 {
  min(@scale, @stage.room() / (F64(links) + @elastic_links()))
}

// The length of the ribbon whose end is at `x`, at the scale that such a ribbon gets.
pub fn Layout.ribbon_ending_at(self, x: F64) -> Length {
  pixels = (x - @stage.pin().x).clamp(0.0, @stage.room() - 0.01)
  links = max(pixels / @scale, @elastic_links() * pixels / (@stage.room() - pixels))
  links.round().to_int_clamped(1, max_length)
}

// How long the ribbon is before it's touched. That says nothing about the river.
pub fn Layout.slack_ribbon(self) -> Length {
  @ribbon_ending_at(@stage.pin().x + @stage.room() * 0.16)
}

fn Layout.elastic_links(self) -> F64 { elastic_share * @stage.room() / @scale }
