import random
import ./meander { make_river }
import ./river { Curl }

test "a made-up river that's alone on the smallest map shows both ends, and no fork" {
  var rng = random.new(each(0..6))
  course = make_river(each(Curl.all), each(900, 1800), edit rng).course
  expect not has_merged_reaches(course, gap_for(course))
  expect not has_hidden_end(course, gap_for(course))
}

// At 1.31 pixels to a link the water and its banks are 10.3 pixels wide, and at 0.28 they're 4.8.
test "a larger river needs more room between its reaches" {
  expect gap_for(Line(List.filled(200, 0.0))) == 8
  expect gap_for(Line.along([Point {}, Point { y: 1.0 }], 440)) == 18
}
