import random
import ./doodles { scribbled, straight }
import ./layout

test "a scribble keeps its length and its shape" {
  river = scribbled([(0.0, 0.0), (300.0, 0.0), (300.0, -100.0)]).river()
  expect river.length() == 400
  expect river.course.end().distance(Point { x: 300.0, y: -100.0 }) < 4.0
}

test "a river may cross itself" {
  expect scribbled([(0.0, 0.0), (200.0, 0.0), (200.0, 80.0), (100.0, 80.0), (100.0, -80.0)])
      .river()
      .length()
    == 540
}

test "a dot, a ring and a fork are each refused" {
  expect scribbled([]).river() fails Flaw.too_short
  expect scribbled([(0.0, 0.0), (199.0, 0.0)]).river() fails Flaw.too_short
  expect scribbled([(0.0, 0.0), (90.0, 0.0), (90.0, 90.0), (0.0, 90.0), (0.0, 0.0)])
    .river() fails Flaw.hidden_source
  expect scribbled([(0.0, 0.0), (200.0, 0.0), (100.0, 0.0), (100.0, 100.0)]).river() fails Flaw.fork
}

test "a hairpin whose two reaches would be drawn as one band of water is refused" {
  apart = F64(each(0..=6))
  expect hairpin(apart).river() fails Flaw.fork
}

test "a hairpin with land between its reaches is a river" {
  course = hairpin(F64(each(7, 8, 12, 16, 30))).river().course
  widest = layout.river_width(0.05, banks.clearance_of(course)) / 0.05
  expect course.points[500].y - course.points[300].y > widest
}

fn hairpin(apart: F64) -> Scribble {
  y = 200.0 + apart
  scribbled([(100.0, 200.0), (500.0, 200.0), (500.0, y), (300.0, y), (300.0, 350.0)])
}

test "a short spur is refused too, whichever way it points" {
  (turn, depth) = (F64(each(0..12)) * 0.55, each(25.0, 32.0, 60.0))
  corners = [(0.0, 0.0), (200.0 + depth, 0.0), (200.0, 0.0), (200.0, 100.0)]
  expect scribbled(corners.map(((x, y)) => turned(x, y, turn))).river() fails Flaw.fork
}

test "a stub on a scribble that fills the sheet is refused" {
  expect scribbled([
    (0.0, 0.0), (0.0, 430.0), (300.0, 430.0), (300.0, 396.0), (300.0, 430.0), (600.0, 430.0),
  ]).river() fails Flaw.fork
}

test "a spur of 2.2 km or more is refused, whatever the size of the scribble" {
  (size, depth) = (each(110.0, 222.0, 433.0), each(22.0, 24.0, 27.0, 31.0))
  corners = [(-size, 0.0), (0.0, 0.0), (0.0, depth), (0.0, 0.0), (size, 0.0)]
  turn = each(0.0, 0.9, 1.6)
  expect scribbled(corners.map(((x, y)) => turned(x, y, turn))).river() fails Flaw.fork
}

// A stride that straddles the tip evenly would hold the two sides apart, and none does here.
test "a spur of 1.6 km is refused if its sides lie on each other" {
  size = each(110.0, 220.0, 430.0)
  expect scribbled([(-size - 4.0, 0.0), (0.0, 0.0), (0.0, 16.0), (0.0, 0.0), (size, 0.0)])
    .river() fails Flaw.fork
}

fn turned(x: F64, y: F64, angle: F64) -> (F64, F64) {
  (x * angle.cos() - y * angle.sin(), x * angle.sin() + y * angle.cos())
}

test "two reaches that flow side by side the same way are refused, unless there's land between" {
  (y, is_river) = each((4.0, false), (7.0, false), (20.0, true))
  scribble = scribbled([
    (0.0, 0.0),
    (300.0, 0.0),
    (300.0, 100.0),
    (100.0, 100.0),
    (100.0, y),
    (200.0, y),
    (200.0, 60.0),
  ])
  if is_river { expect scribble.river() succeeds } else { expect scribble.river() fails Flaw.fork }
}

test "an end that the water would join to the river's side is refused, source and mouth alike" {
  (clearance, is_river) = each((7.0, false), (12.0, false), (24.0, true))
  corners: List<(F64, F64)> = [
    (0.0, 0.0),
    (600.0, 0.0),
    (600.0, 400.0),
    (300.0, 400.0),
    (300.0, clearance),
  ]
  (forward, backward) = (scribbled(corners), scribbled(corners.reversed()))
  if is_river {
    expect forward.river() succeeds
    expect backward.river() succeeds
  } else {
    expect forward.river() fails Flaw.hidden_mouth
    expect backward.river() fails Flaw.hidden_source
  }
}

test "a large scribble that starts in a tiny curl has a hidden source, and not a hidden mouth" {
  expect scribbled([(0.0, 0.0), (8.0, 0.0), (8.0, 3.0), (-600.0, 3.0), (-600.0, 400.0)])
    .river() fails Flaw.hidden_source
}

// Six loops, which are 80 links apart.
fn cursive(radius: F64) -> Scribble {
  scribbled(List.filled_by(241, i => {
    angle = tau * F64(i) / 40.0
    (2.0 * F64(i) + radius * angle.sin(), radius * angle.cos())
  }))
}

test "cursive loops are a river, unless they're so thin that water would fill them" {
  expect cursive(30.0).river() succeeds
  expect cursive(50.0).river() succeeds
  expect cursive(20.0).river() fails Flaw.fork
}

test "a sharp corner and a slanting crossing aren't taken for forks" {
  expect scribbled([(0.0, 0.0), (300.0, 0.0), (40.0, 150.0)]).river() succeeds
  expect scribbled([(0.0, 0.0), (300.0, 0.0), (300.0, 80.0), (40.0, -100.0)]).river() succeeds
}

// A corner whose sides are this many links long, and meet at this many degrees.
fn corner(side: F64, degrees: F64, turn: F64) -> Scribble {
  corners = [(side, 0.0), (0.0, 0.0), turned(side, 0.0, degrees.to_radians())]
  scribbled(corners.map(((x, y)) => turned(x, y, turn)))
}

test "a corner of 22 degrees is a river and one of 9 isn't, however large it's drawn" {
  (side, turn) = (each(120.0, 251.0, 402.0, 423.0), each(0.0, 0.7, 1.4))
  expect corner(side, 22.0, turn).river() succeeds
  expect corner(side, 9.0, turn).river() fails Flaw.fork
}

test "a code reads back as its scribble" (scribble: Scribble) {
  expect Scribble.read(scribble.code()) == scribble
}

test "a link that was sent before the rule for forks changed is still the same river" {
  code = "SG9vaw.AAAAAAAAAAAAAAAAAAAAAAAAAAAAAAAAAAAAAAASQEBAQEBAQEBAQEBAQEBAQEBAQImvr6-vr6-vr6-vr6-vr6-vr6-vr6-vr6-vr6-vr6-vr6-v.edb502d5"
  scribble = Scribble.read(code) else panic("it should read")
  river = scribble.river()
  expect (scribble.id(), river.name, river.length(), river.turning())
    == ("74d6477f", "Hook", 420, 246)
  expect river.course.end().distance(Point { x: 76.839023, y: -60.234634 }) < 1e-5
}

test "a code that's cut short or mistyped doesn't read" {
  code = scribbled([(0.0, 0.0), (300.0, 0.0), (300.0, -100.0)]).code()
  for at in 0..code.size {
    expect Scribble.read(code[..at]) is none
    expect Scribble.read("{code[..at]}z{code[at + 1..]}") is none or code[at] == 'z'
  }
}

test "any strides give a river of their own length, or a flaw" (pattern: List<u8>, repeats: u8) {
  strides = pattern.flat_map(stride => List.filled(1 + Int(repeats) % 20, stride))
  scribble = Scribble { name: "Test", strides: strides[..min(strides.size, 600)].list() }
  river = scribble.river() catch _ { return }
  expect river.length() == 5 * scribble.strides.size
}

test "a course keeps its id under another name" {
  id = straight(300.0, name: "One").id()
  expect straight(300.0, name: "Two").id() == id
  expect scribbled([(0.0, 0.0), (0.0, 300.0)]).id() != id
}

// Long level reaches that are joined by half circles, as a hand would draw them. The pen strays by
// up to `tremor` links, and is reported in whole pixels of a phone.
fn switchback(turns: Int, tremor: F64, seed: Int) -> River fails Flaw {
  var rng = random.new(seed), pen = Point {}, heading = 0.1, path = List<Point>()
  for step in 0..140 * turns + 110 {
    if step % 140 >= 110 {
      heading += (if step / 140 % 2 == 0 { tau } else { -tau }) / 60.0
    }

    pen = pen + Point.at_angle(heading) * 4.0
    (x, y) = (pen.x + tremor * rng.float(), pen.y + tremor * rng.float())
    path.push(Point { x: (x / 1.15).round() * 1.15, y: (y / 1.15).round() * 1.15 })
  }

  Scribble.traced("Test", path).river()
}

test "a scribble with four bends goes in the record as gentle, though the hand shook" {
  expect switchback(4, 2.0, 1).curl() == :gentle
}

test "a scribble's turning is that of its bends, however the hand shook" {
  (turns, tremor) = (each(0, 1, 4), each(0.0, 1.0, 2.0))
  expect (switchback(turns, tremor, each(1, 2)).turning() - 180 * turns).abs() <= 20 * turns + 20
}

// Each of the ten waves swings 60 degrees one way and 60 back.
test "a scribble's small bends still count" {
  waves = Line(List.filled_by(800, link => 30.0.to_radians() * (tau * F64(link) / 80.0).cos()))
  expect (Scribble.traced("Test", waves.points).river().turning() - 1200).abs() <= 120
}
