// Helpers that make up scribbles for tests.
import random
import ./person { Name }
import ./point { Point }
import ./scribble { Scribble }

// The scribble through these corners, which are in links to the east and the south.
pub fn scribbled(corners: [(F64, F64)], name: Name = "Test") -> Scribble {
  Scribble.traced(name, corners.map(((x, y)) => Point { x, y }))
}

pub fn straight(links: F64, name: Name = "Test") -> Scribble {
  scribbled([(0.0, 0.0), (links, 0.0)], name: name)
}

// It's exactly 60.0 km long.
pub fn hook() -> Scribble {
  scribbled([(0.0, 0.0), (400.0, 0.0), (400.0, 200.0)], name: "Hook")
}

pub fn river_address(scribble: Scribble) -> Text { "/#river={scribble.code()}" }

// The line through these places, which are in kilometers from the sheet's top left corner.
pub fn through_km(places: [(F64, F64)]) -> List<Point> {
  places.map(((east, south)) => Point { x: east, y: south } * 10.0)
}

// A line that wanders over the wide sheet in curves and sharp corners, and often meets itself.
pub fn doodle(seed: Int) -> List<Point> {
  var rng = random.new(seed), heading = 6.0 * rng.float(), bend = 0.0
  var path = [Point { x: 200.0 + 260.0 * rng.float(), y: 140.0 + 160.0 * rng.float() }].list()
  for _ in 0..rng.between(60, 400) {
    if rng.chance(0.08) { bend = 0.25 * (rng.float() - 0.5) }
    heading += if rng.chance(0.006) { 2.0 + 2.3 * rng.float() } else { bend }
    next = path[path.size - 1] + Point.at_angle(heading) * 4.0
    if 4.0 < next.x < 656.0 and 4.0 < next.y < 436.0 { path.push(next) } else { heading += 2.0 }
  }

  path
}

// The two lines with spurs that the owner drew.
pub fn one_spur() -> List<Point> {
  through_km([
    (5.0, 10.0), (20.0, 35.0), (35.0, 10.0), (50.0, 10.0), (50.0, 4.0), (50.0, 10.0), (60.0, 10.0),
  ])
}

pub fn two_spurs() -> List<Point> {
  through_km([
    (5.0, 20.0), (15.0, 20.0), (15.0, 14.0), (15.0, 20.0), (45.0, 20.0), (45.0, 14.0), (45.0, 20.0),
    (60.0, 20.0),
  ])
}

// Ten sides, which are 25 km high and this many kilometers wide.
pub fn zigzag(side_width: F64) -> List<Point> {
  through_km(List.filled_by(11, i => (5.0 + side_width * F64(i), 5.0 + 25.0 * F64(i % 2))))
}
