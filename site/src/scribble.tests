fn traced(corners: [(F64, F64)]) -> Scribble {
  Scribble.traced("Test", corners.map(((x, y)) => Point { x, y }))
}

test "a scribble keeps its length and its shape" {
  river = traced([(0.0, 0.0), (300.0, 0.0), (300.0, -100.0)]).river()
  expect river.length() == 400
  expect river.course.end().distance(Point { x: 300.0, y: -100.0 }) < 4.0
}

test "a river may cross itself" {
  expect traced([(0.0, 0.0), (200.0, 0.0), (200.0, 80.0), (100.0, 80.0), (100.0, -80.0)])
      .river()
      .length()
    == 540
}

test "a dot, a ring and a fork are each refused" {
  expect traced([]).river() fails Flaw.too_short
  expect traced([(0.0, 0.0), (199.0, 0.0)]).river() fails Flaw.too_short
  expect traced([(0.0, 0.0), (90.0, 0.0), (90.0, 90.0), (0.0, 90.0), (0.0, 0.0)])
    .river() fails Flaw.hidden_end
  expect traced([(0.0, 0.0), (200.0, 0.0), (100.0, 0.0), (100.0, 100.0)])
    .river() fails Flaw.doubles_back
}

test "a code reads back as its scribble" (scribble: Scribble) {
  expect Scribble.read(scribble.code()) == scribble
}

test "a code that's cut short or mistyped doesn't read" {
  code = traced([(0.0, 0.0), (300.0, 0.0), (300.0, -100.0)]).code()
  for at in 0..code.size {
    expect Scribble.read(code[..at]) is none
    expect Scribble.read("{code[..at]}z{code[at + 1..]}") is none or code[at] == 'z'
  }
}

test "any strides give a river of their own length, or a flaw" (pattern: List<u8>, repeats: u8) {
  strides = pattern.flat_map(stride => List.filled(1 + Int(repeats) % 20, stride))
  scribble = Scribble { name: "Test", strides: strides[..min(strides.size, 600)].list() }
  river = scribble.river() catch _ { return }
  expect river.length() == 5 * scribble.strides.size
}

test "a course keeps its id under another name" {
  path = [Point {}, Point { x: 300.0 }]
  expect Scribble.traced("One", path).id() == Scribble.traced("Two", path).id()
  expect Scribble.traced("One", path).id() != traced([(0.0, 0.0), (0.0, 300.0)]).id()
}
