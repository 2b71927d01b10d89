// The sheet that a river is scribbled on. It only ever holds one line, and is measured in links.
import ./line { is_start_of, path_length, shortened }
import ./point { Point }
import ./scribble { most_ink }

// `earlier` has the lines that Undo brings back, with the latest last. The pen leaves no ink until
// it's `slack` away from the line's end.
pub type Pad {
  pub readonly path: List<Point> = [],
  earlier: List<List<Point>> = [],
  slack: F64 = least_step,
}

const least_step = 1.5

// A press this near to the line's end carries it on, and a stroke that's shorter than this is a
// slip.
pub const fingertip = 22.0

pub fn Pad.new(take path: List<Point> = []) -> Pad { Pad { path } }

pub fn Pad.ink_left(self) -> F64 { max(0.0, F64(most_ink) - path_length(@path)) }

pub fn Pad.press(edit self, place: Point) {
  if @path.last() is some(end) and end.distance(place) <= fingertip {
    // The pen may have come down behind the end, and a line back to it would be a hidden fold.
    @slack = end.distance(place) + 4.0
    @earlier.push(@path)
  } else {
    @start_from([place])
  }
}

pub fn Pad.start_from(edit self, take path: List<Point>) {
  @earlier.push(replace(edit @path, path))
  @slack = least_step
}

// The line stops where the ink runs out.
pub fn Pad.move_to(edit self, place: Point) {
  end = copy @path.last() else return
  (distance, ink) = (end.distance(place), @ink_left())
  if distance < @slack or ink < 0.01 { return }
  @path.push(end.toward(place, min(1.0, ink / distance)))
  @slack = least_step
}

// A stray tap doesn't cost the line that it would have replaced.
pub fn Pad.lift(edit self) {
  if path_length(@path) < fingertip or @earlier.last() == @path { @path = @earlier.pop() else [] }
}

pub fn Pad.cut_to(edit self, length: F64) {
  claim is_start_of(@path, old @path)
  claim identical(@earlier, old @earlier + [old @path])

  @start_from(shortened(@path, length))
}

pub fn Pad.remember(edit self, take line: List<Point>) { @earlier.push(line) }

pub fn Pad.can_undo(self) -> Bool { @earlier.any(line => not line.is_empty()) }

// This passes over an empty sheet, so it never leaves someone with nothing.
pub fn Pad.undo(edit self) {
  claim if (old @earlier).last() is some(line) and not line.is_empty() { identical(@path, line) }

  @earlier.retain(line => not line.is_empty())
  @path = @earlier.pop() else return
}

// Where the line gets to if it turns by `degrees` to the right, and goes on for a kilometer. A line
// that's a single point heads east.
pub fn Pad.ahead(self, degrees: F64) -> Point? {
  end = try @path.last()
  heading = if @path.size > 1 { (end - @path[@path.size - 2]).angle() } else { 0.0 }
  end + Point.at_angle(heading + degrees.to_radians()) * 10.0
}

// A whole stroke, from the line's end to `place`.
pub fn Pad.step_to(edit self, place: Point) {
  before = copy @path
  @slack = least_step
  @move_to(place)
  if @path.size > before.size { @earlier.push(before) }
}
