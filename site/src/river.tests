import math { tau }

const pen: List<Point> = [Point {}, Point { x: 1.0 }]

// `straight` links that head east, and then `share` of a circle that's 200 links round.
fn line_then_arc(straight: Size, share: F64) -> List<F64> {
  List.filled(straight, 0.0)
    + List.filled_by((200.0 * share).to_int_clamped(0, 200), i => tau * F64(i) / 200.0)
}

test "a ring isn't a river, but a horseshoe is" {
  expect River.of("Ring", pen, Line(line_then_arc(0, 1.0))) is none
  expect River.of("Horseshoe", pen, Line(line_then_arc(100, 0.6))) is not none
}

test "neither end may touch the river's side" {
  expect River.of("Six", pen, Line(line_then_arc(80, 1.0))) is none
  expect River.of("Nine", pen, Line(line_then_arc(80, 1.0).reversed())) is none
}

test "a river is at least 20 km long" {
  expect River.of("Brook", pen, Line(line_then_arc(199, 0.0))) is none
  expect River.of("Canal", pen, Line(line_then_arc(200, 0.0)))?.length() == 200
}

expect [1079, 1080, 2159, 2160].map(Curl.of) == [:gentle, :winding, :winding, :tight]
