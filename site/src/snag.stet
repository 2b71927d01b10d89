// A scribble's fork as the sheet shows it, and how to cut the line back from there.
import ./fork { Reach }
import ./line { path_length, shortened }
import ./point { Point }
import ./scribble { Flaw, Scribble }

// The fork's two reaches, as they were drawn, and how many links of the line a cut
// keeps.
pub data Snag { earlier: List<Point>, later: List<Point>, kept: F64 }

// How many links a cut may take besides the later reach. That reach's start is only known to a few
// links, so these keep clear of both nothing and 3 km.
const spare_links = [2.0, 4.0, 7.0, 10.0, 13.0, 16.0, 20.0, 24.0]

pub fn Snag.of(path: [Point]) -> Snag? {
  claim if result is some(snag) { flaw_when_cut(path, snag.kept) != Flaw.fork }

  var line = path.list()
  loop {
    scribble = traced(line)
    fork = try scribble.fork()
    start = distance_to(fork.later.from, scribble, line)
    if best_cut(path, start) is some(kept) {
      return Snag {
        earlier: points_of(fork.earlier, scribble, line),
        later: points_of(fork.later, scribble, line),
        kept,
      }
    }

    // A shorter line relaxes a little differently, which can close up a place that only just
    // passed. If every cut does that, the pen had a fork there first.
    line = shortened(path, start - spare_links[0])
  }
}

// The most of the line before `start` that gets a link, or else the most that doesn't fork. The
// least cut often leaves the mouth hidden beside the earlier reach.
fn best_cut(path: [Point], start: F64) -> F64? {
  claim if result is some(kept) { flaw_when_cut(path, kept) != Flaw.fork }

  var unforked: F64? = none
  for spare in spare_links {
    flaw = flaw_when_cut(path, start - spare) else return start - spare
    if unforked is none and flaw != :fork { unforked = start - spare }
  }

  unforked
}

fn flaw_when_cut(path: [Point], kept: F64) -> Flaw? { traced(shortened(path, kept)).flaw() }

fn traced(path: [Point]) -> Scribble { Scribble.traced("Scribble", path) }

// How far along `path` a link of its scribble is. Tracing rounds the length down to whole strides.
fn distance_to(link: Int, scribble: Scribble, path: [Point]) -> F64 {
  F64(link) / F64(scribble.length()) * path_length(path)
}

fn points_of(reach: Reach, scribble: Scribble, path: [Point]) -> List<Point> {
  (from, to) = (distance_to(reach.from, scribble, path), distance_to(reach.to, scribble, path))
  shortened(shortened(path, to).reversed(), to - from).reversed()
}
