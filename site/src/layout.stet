// Where things go on the stage. Everything here is in the stage's pixels, and a scale is the number
// of pixels to a link.
import ./line { Line }
import ./point { Bounds, Point }

pub data Stage { width: F64 = 1200.0, height: F64 = 560.0 }

pub fn Stage.is_narrow(self) -> Bool { @width < 640.0 }

// A line as it's drawn, with its first point at `source`.
pub data Placed { shape: Line, source: Point, scale: F64 }

pub fn Placed.at(self, link: Int) -> Point { @source + @shape.points[link] * @scale }
pub fn Placed.mouth(self) -> Point { @at(@shape.length()) }
pub fn Placed.points(self) -> List<Point> { @shape.points.map(point => @source + point * @scale) }
pub fn Placed.bounds(self) -> Bounds { Bounds.around(@points()) }

// Lines that are stacked from north to south, with their eastern edges level, and drawn as large as
// fits. They share one scale, so that they can be compared.
pub data Layout { stage: Stage, center: Point, scale: F64, lines: List<Placed> }

pub fn Layout.new(shapes: [Line], stage: Stage) -> Layout {
  boxes = shapes.map(shape => shape.bounds())
  is_alone = shapes.size == 1
  gaps = F64(shapes.size - 1) * stack_gap
  width = boxes.map(box => box.width()).max() else 1.0
  height = boxes.sum(box => box.height())
  free_width = stage.width * (if stage.is_narrow() { 0.82 } else { 0.62 })
  free_height = max(stage.height * (if is_alone { 0.52 } else { 0.72 }) - gaps, 20.0)
  scale = min(free_width / max(width, 1.0), free_height / max(height, 1.0))

  center = Point { x: stage.width * 0.48, y: stage.height * (if is_alone { 0.43 } else { 0.54 }) }
  var lines = List<Placed>(), top = center.y - (height * scale + gaps) / 2.0
  for i, shape in shapes {
    source = Point {
      x: center.x + (width / 2.0 - boxes[i].right) * scale,
      y: top - boxes[i].top * scale,
    }

    lines.push(Placed { shape, source, scale })
    top += boxes[i].height() * scale + stack_gap
  }

  Layout { stage, center, scale, lines }
}

const stack_gap = 52.0
