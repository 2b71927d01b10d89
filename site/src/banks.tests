import random
import ./doodles { doodle }
import ./meander { make_river }
import ./river { Curl }
import ./scribble { Scribble }

test "a made-up river that's alone on the smallest map shows both ends, and no fork" {
  var rng = random.new(each(0..6))
  course = make_river(each(Curl.all), each(900, 1800), edit rng).course
  expect not has_fork(course, gap_for(course))
  expect not hides_source(course, gap_for(course)) and not hides_mouth(course, gap_for(course))
}

// At 1.31 pixels to a link the water and its banks are 10.3 pixels wide, and at 0.28 they're 4.8.
test "a larger river needs more room between its reaches" {
  expect gap_for(Line(List.filled(200, 0.0))) == 8
  expect gap_for(Line.along([Point {}, Point { y: 1.0 }], 440)) == 18
}

// Reaches that are under three widths apart along the river are just the two sides of one bend.
test "a made-up river's water never touches itself, however far the map draws back" {
  var rng = random.new(each(0..6))
  course = make_river(each(Curl.winding, Curl.tight), 900, edit rng).course
  clearance = clearance_of(course)
  for scale in [0.05, 0.3, 1.0] {
    width = layout.river_width(scale, clearance) / scale
    for i, point in course.points {
      beyond = (F64(i) + 3.0 * width).to_int_clamped(0, course.points.size)
      expect course.points[beyond..].all(later => point.distance(later) > width)
    }
  }
}

test "a river that has room is drawn at its full width" {
  clearance = clearance_of(Line(List.filled_by(900, link => (F64(link) / 60.0).sin())))
  expect layout.river_width(0.1, clearance) == full_width(0.1)
}

// How many whole links wide the water is, on a map of this scale.
fn drawn_gap(scale: F64, clearance: F64) -> Gap {
  (layout.river_width(scale, clearance) / scale).to_int_clamped(1, 1000)
}

test "a scribble that passes at 300 m and 800 m isn't drawn at a width between, at which it forks" {
  course = Scribble.traced("Test", doodle(134)).river().course
  expect not has_fork(course, drawn_gap(0.4, clearance_of(course)))
}

test "a scribble that got a link doesn't seem to fork, at any width that its water is drawn" {
  set_time_limit(120s)
  for seed in 0..500 {
    river = Scribble.traced("Test", doodle(seed)).river() catch _ { continue }
    clearance = clearance_of(river.course)

    // The water is at its widest when the map has drawn far back.
    for gap in narrow_gap..=drawn_gap(0.01, clearance) { expect not has_fork(river.course, gap) }
  }
}
