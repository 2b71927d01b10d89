import ./doodles { scribbled }

type Drift = Int where -30 <= it <= 30
type ReachLength = Int where 105 <= it <= 1400

// Each river runs south in two reaches, which drift east or west by up to 3 km.
test "a verdict gives the true multiple of a span of 1 km or more, and no other" (
  upper: Drift,
  lower: Drift,
  length: ReachLength,
) {
  bend = (F64(upper), F64(length))
  river = scribbled([(0.0, 0.0), bend, (F64(upper + lower), 2.0 * F64(length))]).river()
  easts = river.course.points.map(point => point.x).sorted()
  (span, links) = (easts[easts.size - 1] - easts[0], river.length())
  multiple = if span < 10.0 {
    ""
  } else {
    ", which is {(F64(links) / span).to_fixed(1)} times its span"
  }

  words = verdict(:single(river, :ribbon), Guess { kind: :ribbon, given: 100, actual: links })
  expect words.detail == "The Test is {links / 10}.{links % 10} km long{multiple}."
}
