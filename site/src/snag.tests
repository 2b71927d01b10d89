import ./doodles { doodle, through_km, zigzag }
import ./pad { Pad }

fn snag_in(path: [Point]) -> Snag { Snag.of(path) else panic("it should seem to fork") }

// Whether the reach starts and ends within 1 km of these places, which are in kilometers.
fn runs(reach: [Point], from: (F64, F64), to: (F64, F64)) -> Bool {
  ends = through_km([from, to])
  reach[0].distance(ends[0]) < 10.0 and reach[reach.size - 1].distance(ends[1]) < 10.0
}

test "both sides of a long hairpin are marked, from its tip to where they part" {
  path = through_km([(10.0, 20.0), (50.0, 20.0), (50.0, 20.4), (30.0, 20.4), (30.0, 35.0)])
  expect Scribble.traced("Test", path).river() fails Flaw.fork
  snag = snag_in(path)
  expect runs(snag.earlier, (30.0, 20.0), (50.0, 20.0))
  expect runs(snag.later, (50.0, 20.4), (30.0, 20.4))
}

test "both sides of a spur of 2.5 km are marked" {
  path = through_km([(10.0, 20.0), (30.0, 20.0), (30.0, 17.5), (30.0, 20.0), (50.0, 20.0)])
  expect Scribble.traced("Test", path).river() fails Flaw.fork
  snag = snag_in(path)
  expect runs(snag.earlier, (30.0, 20.0), (30.0, 17.5))
  expect runs(snag.later, (30.0, 17.5), (30.0, 20.0))
}

// It comes back to run the same way as its first reach, with or without a spur on the way there.
fn round_trip(spur: F64) -> List<Point> {
  through_km([
    (5.0, 5.0), (40.0, 5.0), (40.0, 20.0), (40.0 + spur, 20.0), (10.0, 20.0), (10.0, 5.3),
    (20.0, 5.3), (20.0, 12.0),
  ])
}

test "two reaches that flow the same way are marked" {
  snag = snag_in(round_trip(0.0))
  expect runs(snag.earlier, (10.0, 5.0), (20.0, 5.0)) and runs(snag.later, (10.0, 5.3), (20.0, 5.3))
}

test "the place that's marked is the first that the pen completed, not the first that it began" {
  expect runs(snag_in(round_trip(6.0)).later, (46.0, 20.0), (40.0, 20.0))
}

test "a mark is in its place after many sharp corners" {
  snag = snag_in(zigzag(5.5) + through_km([(65.0, 5.0), (65.0, 15.0), (65.0, 10.0)]))
  expect runs(snag.earlier, (65.0, 10.0), (65.0, 15.0))
  expect runs(snag.later, (65.0, 15.0), (65.0, 10.0))
}

fn seems_forked(path: [Point]) -> Bool { traced(path).flaw() == Flaw.fork }

test "every doodle that's refused as a fork has two marked reaches, which lie side by side" {
  set_time_limit(120s)
  for seed in 0..300 {
    path = doodle(seed)
    expect (Snag.of(path) is not none) == seems_forked(path)
    snag = Snag.of(path) else continue
    expect path_length(snag.earlier) > 5.0 and path_length(snag.later) > 5.0
    expect snag.later.all(point => snag.earlier.any(beside => beside.distance(point) < 15.0))
  }
}

test "a cut takes the later reach and under 3 km more, leaves no fork, and can be undone" {
  set_time_limit(120s)
  for seed in 0..300 {
    path = doodle(seed)
    snag = Snag.of(path) else continue
    var pad = Pad(path)
    pad.cut_to(snag.kept)
    last = pad.path.size - 1
    expect pad.path[..last] == path[..last] and not seems_forked(pad.path)

    // The later reach starts in the last step of the line up to it.
    steps = path.find(snag.later[1]) else panic("the mark should be on the line")
    taken = path_length(path[..steps].list() + [snag.later[0]]) - path_length(pad.path)
    expect 0.0 < taken < 30.0
    pad.undo()
    expect pad.path == path
  }
}

test "a cut takes a little more, if that leaves the mouth clear" {
  path = round_trip(0.0)
  cut = shortened(path, snag_in(path).kept)
  expect traced(cut).flaw() is none
  expect cut[cut.size - 1].distance(Point { x: 100.0, y: 58.0 }) < 30.0
}

// This doodle has a place that passes in the whole line, but in no line that's cut at its next
// fork.
test "a cut leaves no fork even if the shorter line has one that the longer didn't" {
  path = doodle(758)
  snag = snag_in(path)
  scribble = traced(path)
  fork = scribble.fork() else panic("it should seem to fork")
  expect snag.kept < F64(fork.later.from) / F64(scribble.length()) * path_length(path) - 30.0
  cut = shortened(path, snag.kept)
  expect not seems_forked(cut) and cut[cut.size - 1].distance(snag.later[0]) < 30.0
}
