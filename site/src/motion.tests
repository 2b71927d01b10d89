import random
import ./line { path_length }
import ./meander { make_river }
import ./point { Point }
import ./river { Curl }

fn sample(curl: Curl) -> River {
  var rng = random.new(3)
  make_river(curl, 1000, edit rng)
}

// This one goes round a loop, and then wavers its way west.
fn looping() -> River {
  headings =
    List.filled_by(500, i => 3.0 * pi * eased(F64(i - 100) / 300.0) + 0.1 * (F64(i) / 9.0).sin())
  River.of("Loop", [Point {}, Point { x: 1.0 }], Line(headings)) else panic("its ends aren't clear")
}

fn furthest_move(a: Line, b: Line) -> F64 {
  List.filled_by(a.points.size, i => a.points[i].distance(b.points[i])).max() else 0.0
}

test "every frame measures as long as the river" {
  river = each(sample(:gentle), sample(:tight), looping())
  for frame in 0..=20 {
    share = F64(frame) / 20.0
    for shape in [loosened(river, share), pulled(river, share), plucked(river, share)] {
      expect path_length(shape.points).is_near(F64(river.length()), 1e-6)
    }
  }
}

test "the pull starts from the course, and ends straight at the river's full length" {
  river = each(sample(:winding), looping())
  expect furthest_move(pulled(river, 0.0), river.course) < 1e-6
  expect pulled(river, 1.0).end() == Point { x: F64(river.length()) }
}

test "neither the loosening nor the pull ever jumps" {
  river = each(sample(:tight), looping())
  limit = 0.04 * F64(river.length())
  for frame in 0..100 {
    (now, next) = (F64(frame) / 100.0, F64(frame + 1) / 100.0)
    expect furthest_move(loosened(river, now), loosened(river, next)) < limit
    expect furthest_move(pulled(river, now), pulled(river, next)) < limit
  }
}

test "halfway through the pull, the first bends are straight and the last are untouched" {
  river = sample(:tight)
  (ends, shape) = (bend_ends(river.course.headings), pulled(river, 0.5))
  middle = bend_count(river) / 2
  expect 13 <= bend_count(river) <= 19
  expect shape.headings[..ends[middle - 1]].all(heading => heading == 0.0)
  for link in ends[middle + 2]..river.length() {
    expect shortest_turn(shape.headings[link] - river.course.headings[link]).abs() < 1e-9
  }
}
