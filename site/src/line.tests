const corner: List<Point> = [Point {}, Point { x: 30.0 }, Point { x: 30.0, y: 10.0 }]

test "a line takes the shape of a path, at its own size" {
  line = Line.along(corner, 8)
  expect line.length() == 8
  expect line.end().distance(Point { x: 6.0, y: 2.0 }) < 1e-9
  expect line.span().is_near(6.0, 1e-9)
  expect line.turning().is_near(90.0, 1e-9)
}

test "a line measures as long as it has links, whatever its headings" (headings: List<F64>) {
  line = Line(headings + [0.0])
  expect path_length(line.points).is_near(F64(line.length()), 1e-6)
}

test "a path that stays in one place still gives a whole line" {
  for path in [[Point {}][..], [Point {}, Point {}][..]] {
    expect Line.along(path, 5).end() == Point { x: 5.0 }
  }
}

test "a turn across due west is counted the short way round" {
  expect Line([pi - 0.1, 0.1 - pi, pi - 0.1]).turning().is_near(F64(0.4).to_degrees(), 1e-9)
}

test "smoothing pulls a corner in, and leaves the ends" {
  expect smoothed(corner, 1) == [Point {}, Point { x: 22.5, y: 2.5 }, Point { x: 30.0, y: 10.0 }]
}
