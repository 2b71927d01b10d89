// The country around a round's rivers, as SVG paths. It's in the stage's pixels at the layout's own
// scale, and reaches well past the stage, since the map draws back as the ribbon grows.
import random { Rng }
import ./layout { Layout }
import ./meander { reaches_the_coast }
import ./paths { spot, through }
import ./point { Bounds, Point }

pub data Scenery {
  sea: Text,
  lakes: List<Point>,
  peaks: Text = "",
  shadows: Text = "",
  crowns: Text = "",
  stems: Text = "",
}

const cell = 27.0

// The same rivers always get the same country.
pub fn Scenery.new(layout: Layout) -> Scenery {
  var rng = random.new(layout.lines.sum(line => line.shape.length()))
  shore = Shore(layout, 50.0 * rng.float())
  var scenery = Scenery {
    sea: shore.sea(layout.center),
    lakes: layout.lines.filter(line => not reaches_the_coast(line.shape)).map(line => line.mouth()),
  }

  banks = layout.lines.flat_map(line => line.points().chunks(8).list().map(reach => reach[0]))
  valley = Bounds.around(banks)
  for place in scatter(layout, edit rng) {
    is_near = place.x > valley.left - 60.0 and valley.top - 60.0 < place.y < valley.bottom + 60.0
    if is_near and banks.any(bank => bank.squared_distance(place) < 52.0 * 52.0) { continue }
    height = relief(place, shore.phase) + layout.lines.sum(line => highland(place, line.source))
    scenery.plant(place, min(height, 1.0), shore.x_at(place.y) - place.x, edit rng)
  }

  scenery
}

// One place in each cell of a grid, thinning out far from the stage.
fn scatter(layout: Layout, edit rng: Rng) -> List<Point> {
  columns = (layout.stage.width * 1.25 / cell).to_int_clamped(1, 90)
  rows = (layout.stage.height * 1.5 / cell).to_int_clamped(1, 50)
  var places = List<Point>()
  for row in -rows..=rows {
    for column in -columns..=columns / 2 {
      remoteness = (F64(column) / F64(columns)).hypot(F64(row) / F64(rows))
      if not rng.chance((3.0 * (1.15 - remoteness)).clamp(0.0, 1.0)) { continue }
      offset = Point { x: F64(column) + 0.8 * rng.float(), y: F64(row) + 0.7 * rng.float() }
      places.push(layout.center + offset * cell)
    }
  }

  places
}

// High ground has peaks, low ground has woods, and the land by the sea has reeds.
fn Scenery.plant(edit self, place: Point, height: F64, inland: F64, edit rng: Rng) {
  if inland < 22.0 { return }
  if inland < 150.0 {
    if rng.chance(0.22) {
      @stems.add("M{spot(place)}m-5,0h10m-5,0v-7m-2,7l-3,-5m7,5l3,-5")
    }
  } else if height > 0.42 and inland > 260.0 {
    if not rng.chance(0.6) { return }
    size = (8.0 + 13.0 * (height - 0.42) + 4.0 * rng.float()).round()
    @peaks.add("M{spot(place)}m{-size},0l{size},{-1.25 * size} {size},{1.25 * size}")
    @shadows.add("M{spot(place)}m0,{-1.25 * size}l{size},{1.25 * size}h{-0.75 * size}z")
  } else if rng.chance(if height < -0.3 { 0.85 } else { 0.015 }) {
    @crowns.add("M{spot(place)}m0,-4c-9,0 -5,-12 0,-12s9,12 0,12z")
    @stems.add("M{spot(place)}v-8")
  }
}

// Rolling ground, from -1 to 1.
fn relief(place: Point, phase: F64) -> F64 {
  across = (place.x / 95.0 + phase + 1.3 * (place.y / 120.0).sin()).sin()
  down = (place.y / 70.0 + 2.0 * phase + 1.1 * (place.x / 210.0).cos()).sin()
  (across + down) / 2.0
}

// Every river rises in the hills.
fn highland(place: Point, source: Point) -> F64 {
  max(0.0, 1.9 - place.distance(source - Point { x: 50.0 }) / 110.0)
}

// The coast runs north and south. It's furthest west in a bay at each mouth that meets the sea, so
// that the sea covers no river.
data Shore { west: F64, mouths: List<F64>, phase: F64 }

fn Shore.new(layout: Layout, phase: F64) -> Shore {
  east = layout.lines.map(line => line.bounds().right).max() else layout.center.x
  is_reached = layout.lines.all(line => reaches_the_coast(line.shape))
  mouths = layout.lines.filter(line => reaches_the_coast(line.shape)).map(line => line.mouth().y)
  Shore { west: east + (if is_reached { -3.0 } else { 50.0 }), mouths, phase }
}

fn Shore.x_at(self, y: F64) -> F64 {
  bay = @mouths.map(mouth => (-(y - mouth).abs() / 55.0).exp()).max() else 0.0
  headland = 62.0 + 34.0 * (y / 130.0 + @phase).sin() + 15.0 * (y / 41.0 + 2.0 * @phase).sin()
  crag = 5.0 * (y / 13.0).sin() + 2.0 * (y / 5.3).sin()
  @west + (headland + crag) * (1.0 - bay)
}

fn Shore.sea(self, center: Point) -> Text {
  coast = List.filled_by(801, i => {
    // The steps are short near the middle, where the coast is seen close up.
    step = F64(i - 400)
    y = center.y + 3.0 * step + step * step * step / 8000.0
    Point { x: @x_at(y), y }
  })

  through(coast) + "h30000V{coast[0].y}z"
}
