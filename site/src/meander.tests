import random

// Whether c is to the left of the line from a to b.
fn is_left(a: Point, b: Point, c: Point) -> Bool {
  (b.x - a.x) * (c.y - a.y) < (b.y - a.y) * (c.x - a.x)
}

fn crosses_itself(points: [Point]) -> Bool {
  for i in 1..points.size {
    for j in i + 2..points.size {
      (a, b, c, d) = (points[i - 1], points[i], points[j - 1], points[j])
      if (a.x - c.x).abs() > 2.0 or (a.y - c.y).abs() > 2.0 { continue }
      if is_left(a, b, c) != is_left(a, b, d) and is_left(c, d, a) != is_left(c, d, b) {
        return true
      }
    }
  }

  false
}

test "the check for a crossing finds one in a loop" {
  expect crosses_itself(
    Line(List.filled_by(90, i => tau * (F64(i - 30) / 30.0).clamp(0.0, 0.8))).points
  )
}

test "a made-up river flows east to the sea, and never crosses itself" {
  var rng = random.new(each(0..6))
  (curl, length) = (each(Curl.all), each(900, 1800))
  river = make_river(curl, length, edit rng)
  expect river.length() == length and river.curl() == curl
  expect river.course.end().x == river.course.bounds().right
  expect not crosses_itself(river.course.points)
}

test "the reaches of a made-up river keep clear of each other" {
  var rng = random.new(each(0..6))
  points = make_river(:tight, 900, edit rng).course.points
  for i, point in points {
    expect points[min(i + 14, points.size)..].all(later => point.distance(later) >= F64(wide_gap))
  }
}

test "a seed always gives the same river" {
  var first = random.new(7), second = random.new(7)
  expect make_river(:tight, 900, edit first) == make_river(:tight, 900, edit second)
}
