// The sheet that a river is scribbled on. It only ever holds one line, and is measured in links.
import ./line { path_length }
import ./point { Point }
import ./scribble { most_ink }

// `replaced` is the line that was there before this stroke began.
pub type Pad { pub readonly path: List<Point> = [], replaced: List<Point> = [] }

// A press this near to the line's end carries it on, and a stroke that's shorter than this is a
// slip.
pub const reach = 22.0

pub fn Pad.new() -> Pad { Pad {} }

pub fn Pad.ink_left(self) -> F64 { max(0.0, F64(most_ink) - path_length(@path)) }

pub fn Pad.press(edit self, place: Point) {
  if @path.last() is some(end) and end.distance(place) <= reach { return }
  @replaced = replace(edit @path, [place])
}

// The line stops where the ink runs out.
pub fn Pad.move_to(edit self, place: Point) {
  end = copy @path.last() else return
  (distance, ink) = (end.distance(place), @ink_left())
  if distance >= 1.5 and ink >= 0.01 { @path.push(end.toward(place, min(1.0, ink / distance))) }
}

// A stray tap doesn't cost the line that it would have replaced.
pub fn Pad.lift(edit self) {
  earlier = replace(edit @replaced, [])
  if path_length(@path) < reach { @path = earlier }
}
