// Turns points into the text of SVG paths.
import ./point { Point }

pub fn spot(point: Point) -> Text { "{point.x.to_fixed(2)},{point.y.to_fixed(2)}" }

pub fn through(points: [Point]) -> Text {
  if points.is_empty() { "" } else { "M" + points.map(spot).join(" ") }
}

// The outline of a band that follows `points`, and widens steadily from its start to its end.
pub fn band(points: [Point], start_width: F64, end_width: F64) -> Text {
  var left = List<Point>(), right = List<Point>()
  for i, point in points {
    ahead = points[min(i + 1, points.size - 1)] - points[max(i - 1, 0)]
    width = start_width + (end_width - start_width) * F64(i) / F64(points.size)
    side = Point { x: ahead.y, y: -ahead.x } * (width / 2.0 / max(ahead.distance(Point {}), 1e-9))
    left.push(point + side)
    right.push(point - side)
  }

  if points.is_empty() { "" } else { through(left + right.reversed()) + "Z" }
}

test "a band lies evenly on both sides of its line" {
  expect band([Point { y: 5.0 }, Point { x: 10.0, y: 5.0 }], 2.0, 2.0)
    == "M0.00,4.00 10.00,4.00 10.00,6.00 0.00,6.00Z"
}
