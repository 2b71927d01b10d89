import ./scribble { Scribble }

type Drift = Int where -30 <= it <= 30
type Reach = Int where 105 <= it <= 1400

// Each river runs south in two reaches, which drift east or west by up to 3 km.
test "a verdict gives the true multiple of a span of 1 km or more, and no other" (
  upper: Drift,
  lower: Drift,
  reach: Reach,
) {
  bend = Point { x: F64(upper), y: F64(reach) }
  path = [Point {}, bend, bend + Point { x: F64(lower), y: F64(reach) }]
  river = Scribble.traced("Test", path).river()
  easts = river.course.points.map(point => point.x).sorted()
  (span, links) = (easts[easts.size - 1] - easts[0], river.length())
  multiple = if span < 10.0 {
    ""
  } else {
    ", which is {(F64(links) / span).to_fixed(1)} times its span"
  }

  words = verdict(:single(river, :ribbon), Guess { kind: :ribbon, given: 100, actual: links })
  expect words.detail == "The Test is {links / 10}.{links % 10} km long{multiple}."
}
