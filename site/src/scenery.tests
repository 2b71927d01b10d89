import ./doodles { doodle }
import ./journey
import ./layout { Stage }
import ./line { Line }
import ./scribble { Scribble }

test "the coast meets each mouth, and leaves the rest of the river on land" {
  stage = each(Stage {}, Stage { width: 390.0, height: 500.0 })
  for round in journey.rounds(2) {
    layout = Layout(round.rivers().map(river => river.course), stage)
    shore = Shore(layout, 1.0)
    for line in layout.lines {
      expect shore.x_at(line.mouth().y).is_near(line.mouth().x, 4.0)
      expect line.points()[..line.shape.length() - 30].all(point => point.x < shore.x_at(point.y))
    }
  }
}

test "a river that ends inland ends in a lake" {
  (east, west) = (
    Layout([Line(List.filled(300, 0.0))], Stage {}),
    Layout([Line(List.filled(300, 3.0))], Stage {}),
  )
  expect Scenery(east).lakes.is_empty()
  expect Scenery(west).lakes == [west.lines[0].mouth()]
}

test "a scribble ends in the sea or in a pond, and the coast has a bay only for one in the sea" {
  set_time_limit(120s)
  stage = each(Stage {}, Stage { width: 390.0, height: 500.0 })
  var ponds = 0, bays = 0
  for seed in 0..400 {
    river = Scribble.traced("Test", doodle(seed)).river() catch _ { continue }
    layout = Layout([river.course], stage)
    (shore, mouth) = (Shore(layout, F64(seed)), layout.lines[0].mouth())
    if Scenery(layout).lakes.is_empty() {
      bays += 1
      expect shore.x_at(mouth.y).is_near(mouth.x, 4.0)
    } else {
      ponds += 1

      // The coast would be just the same if the pond were far to the south.
      var moved = copy layout
      moved.lines[0].source.y += 5000.0
      expect shore.sea(layout.center) == Shore(moved, F64(seed)).sea(layout.center)
    }
  }

  expect ponds > 10 and bays > 10
}
