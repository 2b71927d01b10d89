// Places in the plane, and the boxes around them. The y axis points down, as it does in SVG.
import json { Json }

pub data Point { x: F64 = 0.0, y: F64 = 0.0 }
pub Point is vector
pub Point is Json

// The point that's one unit from the origin, in a direction that's given in radians from east.
pub fn Point.at_angle(angle: F64) -> Point { Point { x: angle.cos(), y: angle.sin() } }

pub fn Point.angle(self) -> F64 { @y.atan2(@x) }

pub fn Point.squared_distance(self, other: Point) -> F64 {
  (other.x - @x) * (other.x - @x) + (other.y - @y) * (other.y - @y)
}

pub fn Point.distance(self, other: Point) -> F64 { @squared_distance(other).sqrt() }

// The point that's `share` of the way from this one to `other`.
pub fn Point.toward(self, other: Point, share: F64) -> Point { self + (other - self) * share }

pub data Bounds { left: F64, top: F64, right: F64, bottom: F64 }

pub fn Bounds.around(points: [Point]) -> Bounds {
  claim if points.size > 0 and points.all(point => point.x.is_finite()) {
    reaches_across(points, result.left, result.right)
  }

  first = points.first() else Point {}
  var bounds = Bounds { left: first.x, top: first.y, right: first.x, bottom: first.y }
  for point in points {
    bounds.left = min(bounds.left, point.x)
    bounds.top = min(bounds.top, point.y)
    bounds.right = max(bounds.right, point.x)
    bounds.bottom = max(bounds.bottom, point.y)
  }

  bounds
}

// Whether these are the x of the westernmost of the points, and of the easternmost.
pub spec fn reaches_across(points: [Point], west: F64, east: F64) -> Bool {
  points.all(point => west <= point.x <= east)
    and points.any(point => point.x == west)
    and points.any(point => point.x == east)
}

pub fn Bounds.width(self) -> F64 { @right - @left }
pub fn Bounds.height(self) -> F64 { @bottom - @top }

pub fn Bounds.center(self) -> Point {
  Point { x: (@left + @right) / 2.0, y: (@top + @bottom) / 2.0 }
}

test "bounds reach the furthest point on each side" {
  bounds =
    Bounds.around([Point { x: 2.0, y: 9.0 }, Point { x: 8.0, y: 5.0 }, Point { x: 4.0, y: 7.0 }])
  expect bounds == Bounds { left: 2.0, top: 5.0, right: 8.0, bottom: 9.0 }
  expect bounds.center() == Point { x: 5.0, y: 7.0 }
}
