// The place on the sheet where a scribble would seem to fork, and how to cut it back from there.
import ./line { path_length, shortened }
import ./point { Point }
import ./scribble { Flaw, Scribble, Stretch }

// The two reaches that run together, as they were drawn, and how many links of the line a cut
// keeps.
pub data Snag { earlier: List<Point>, later: List<Point>, kept: F64 }

// How many links a cut may take besides the later reach. That reach's start is only known to a few
// links, so these keep clear of both nothing and 3 km.
const spare_links = [2.0, 4.0, 7.0, 10.0, 13.0, 16.0, 20.0, 24.0]

pub fn Snag.of(path: [Point]) -> Snag? {
  claim if result is some(snag) { flaw_when_cut(path, snag.kept) != Flaw.doubles_back }

  var line = path.list()
  loop {
    (earlier, later) = try traced(line).merged_reaches()
    start = later.from * path_length(line)
    if best_cut(path, start) is some(kept) {
      return Snag { earlier: section(line, earlier), later: section(line, later), kept }
    }

    // A shorter line relaxes a little differently, which can close up a place that only just
    // passed. If every cut does that, the pen had a fork there first.
    line = shortened(path, start - spare_links[0])
  }
}

// The most of the line before `start` that gets a link, or else the most that doesn't fork. The
// least cut often leaves the mouth hidden beside the earlier reach.
fn best_cut(path: [Point], start: F64) -> F64? {
  claim if result is some(kept) { flaw_when_cut(path, kept) != Flaw.doubles_back }

  var unforked: F64? = none
  for spare in spare_links {
    flaw = flaw_when_cut(path, start - spare) else return start - spare
    if unforked is none and flaw != :doubles_back { unforked = start - spare }
  }

  unforked
}

fn flaw_when_cut(path: [Point], kept: F64) -> Flaw? { traced(shortened(path, kept)).flaw() }

fn traced(path: [Point]) -> Scribble { Scribble.traced("Scribble", path) }

fn section(path: [Point], stretch: Stretch) -> List<Point> {
  (from, to) = (stretch.from * path_length(path), stretch.to * path_length(path))
  shortened(shortened(path, to).reversed(), to - from).reversed()
}
