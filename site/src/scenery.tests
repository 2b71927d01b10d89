import ./journey
import ./layout { Stage }
import ./line { Line }

test "the coast meets each mouth, and leaves the rest of the river on land" {
  stage = each(Stage {}, Stage { width: 390.0, height: 500.0 })
  for round in journey.rounds(2) {
    layout = Layout(round.rivers().map(river => river.course), stage)
    shore = Shore(layout, 1.0)
    for line in layout.lines {
      expect shore.x_at(line.mouth().y).is_near(line.mouth().x, 4.0)
      expect line.points()[..line.shape.length() - 30].all(point => point.x < shore.x_at(point.y))
    }
  }
}

test "a river that ends inland ends in a lake" {
  (east, west) = (
    Layout([Line(List.filled(300, 0.0))], Stage {}),
    Layout([Line(List.filled(300, 3.0))], Stage {}),
  )
  expect Scenery(east).lakes.is_empty()
  expect Scenery(west).lakes == [west.lines[0].mouth()]
}
