// The place on the sheet where a scribble would seem to fork.
import ./line { path_length, shortened }
import ./point { Point }
import ./scribble { Scribble, Stretch }

// The two reaches that run together, as they were drawn.
pub data Snag { earlier: List<Point>, later: List<Point> }

pub fn Snag.of(path: [Point]) -> Snag? {
  (earlier, later) = try Scribble.traced("Scribble", path).merged_reaches()
  Snag { earlier: section(path, earlier), later: section(path, later) }
}

fn section(path: [Point], stretch: Stretch) -> List<Point> {
  (from, to) = (stretch.from * path_length(path), stretch.to * path_length(path))
  shortened(shortened(path, to).reversed(), to - from).reversed()
}
