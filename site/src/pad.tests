fn stroke(edit pad: Pad, from: F64, to: F64) {
  pad.press(Point { x: from })
  pad.move_to(Point { x: to })
  pad.lift()
}

test "a second stroke carries the line on from its end, or else replaces it" {
  var pad = Pad()
  stroke(edit pad, 0.0, 100.0)
  stroke(edit pad, 110.0, 200.0)
  expect pad.path.map(point => point.x) == [0.0, 100.0, 200.0]
  stroke(edit pad, 50.0, 90.0)
  expect pad.path.map(point => point.x) == [50.0, 90.0]
}

test "a stray tap leaves the line as it was" {
  var pad = Pad()
  stroke(edit pad, 0.0, 100.0)
  stroke(edit pad, 300.0, 305.0)
  expect pad.path.map(point => point.x) == [0.0, 100.0]
}

test "the line stops where the ink runs out" {
  var pad = Pad()
  stroke(edit pad, 0.0, 4000.0)
  stroke(edit pad, 3000.0, 3100.0)
  expect pad.path.map(point => point.x) == [0.0, 3000.0] and pad.ink_left() == 0.0
}

test "a line that's carried on eastward never turns back, wherever the pen comes down" {
  offset = Point.at_angle(F64(each(0..12)) * 0.52) * each(0.0, 3.0, 12.0, 21.9)
  var pad = Pad()
  stroke(edit pad, 0.0, 100.0)
  start = Point { x: 100.0 } + offset
  pad.press(start)

  // A hand trembles as it sets the pen down.
  for east in -2..=60 { pad.move_to(start + Point { x: F64(east) }) }
  pad.lift()
  xs = pad.path.map(point => point.x)
  expect xs == xs.sorted() and xs[0] == 0.0 and xs[xs.size - 1] > start.x + 58.0
}

test "Undo goes back a stroke at a time, passing over taps and empty sheets" {
  var pad = Pad()
  stroke(edit pad, 0.0, 100.0)
  expect not pad.can_undo()
  stroke(edit pad, 100.0, 200.0)
  stroke(edit pad, 200.0, 200.0)
  pad.start_from([])
  stroke(edit pad, 400.0, 500.0)
  stroke(edit pad, 50.0, 50.0)
  for end in [200.0, 100.0, 100.0] {
    pad.undo()
    expect pad.path.last() == Point { x: end }
  }

  expect not pad.can_undo()
}
