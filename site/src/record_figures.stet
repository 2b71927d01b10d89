// The two pictures of a person's record.
import random
import ./layout { Placed }
import ./marks_view { Ribbon }
import ./meander { make_river }
import ./paths
import ./point { Point }
import ./record { Share, Sighting, percent, typical_share }
import ./river { Curl, River, tight_from, winding_from }

// Both specimens are 100 km long, so that a percentage is also a number of kilometers.
const specimen_links = 1000
const specimen_scale = 0.38

fn specimen(curl: Curl) -> River {
  var rng = random.new(11)
  make_river(curl, specimen_links, edit rng)
}

// The two are drawn to one scale, which leaves room for the longer of their ribbons.
pub view Specimens(sightings: List<Sighting>) {
  (gentle, tight) = (typical_share(sightings, :gentle), typical_share(sightings, :tight))
  width = ribbon_width(max(max(gentle else 0, tight else 0), 11_000)) + 16.0

  <Specimen curl={:gentle} share={gentle} width={width}/>
  <Specimen curl={:tight} share={tight} width={width}/>
}

fn ribbon_width(share: Int) -> F64 { F64(specimen_links) * specimen_scale * F64(share) / 10_000.0 }

// A river of this kind, and under it the ribbon that the person would typically give it.
view Specimen(curl: Curl, share: Share?, width: F64) {
  live course = specimen(curl).course

  bounds = @course.bounds()
  source = Point { x: 8.0 - bounds.left * specimen_scale, y: 8.0 - bounds.top * specimen_scale }
  pin = Point { x: 8.0, y: bounds.height() * specimen_scale + 42.0 }
  full_width = F64(specimen_links) * specimen_scale

  <figure class="specimen-{curl.name}">
    <svg viewBox="0 0 {width} {pin.y + 22.0}" aria-hidden="true">
      <path
        class="river"
        d={paths.through(Placed { shape: @course, source, scale: specimen_scale }.points())}
      />
      if share is some(seen) { <Ribbon pin={pin} width={ribbon_width(seen)}/> }
      <path class="river straight" d={paths.through([pin, pin + Point { x: full_width }])}/>
    </svg>
    <figcaption>
      if share is some(seen) {
        "{curl.label}: 100 km looks like {percent(seen)} km."
      } else {
        "{curl.label}: not enough ribbons yet."
      }
    </figcaption>
  </figure>
}

// What's off the chart's scale is drawn at its edge.
const chart_degrees = 12 * 360

fn chart_x(turning: Int) -> F64 {
  50.0 + 440.0 * F64(turning.clamp(0, chart_degrees)) / F64(chart_degrees)
}

fn chart_y(share: Int) -> F64 {
  170.0 - 140.0 * F64((share - 10_000).clamp(-7500, 7500)) / 7500.0
}

table band(curl: Curl) -> (Int, Int) {
  :gentle  => (0, winding_from)
  :winding => (winding_from, tight_from)
  :tight   => (tight_from, chart_degrees)
}

pub view Chart(sightings: List<Sighting>) {
  <svg
    viewBox="0 0 500 360"
    role="img"
    aria-label="Each ribbon's length, by how far its river turns"
  >
    for level in 25..=175 by 25 {
      <path class="grid" class.truth={level == 100} d="M50,{chart_y(level * 100)}H490"/>
      <text x="42" y={chart_y(level * 100) + 4.0} text-anchor="end">"{level}%"</text>
    }
    for circles in 0..=12 by 3 {
      <text x={chart_x(circles * 360)} y="330" text-anchor="middle">"{circles}"</text>
    }
    <text x="270" y="353" text-anchor="middle">"The river's bends, added up in full circles"</text>
    for curl in Curl.all {
      <Band curl={curl} share={typical_share(sightings, curl)}/>
    }
    for i, sighting in sightings key i {
      <circle class="dot" cx={chart_x(sighting.turning)} cy={chart_y(sighting.share())} r="5"/>
    }
  </svg>
}

view Band(curl: Curl, share: Share?) {
  (left, right) = (chart_x(band(curl).0), chart_x(band(curl).1))

  <path class="grid" d="M{left},30V310M{right},30V310"/>
  <text class="band" x={(left + right) / 2.0} y="18" text-anchor="middle">{curl.label}</text>
  if share is some(typical) {
    <line
      class="typical"
      x1={left + 6.0}
      x2={right - 6.0}
      y1={chart_y(typical)}
      y2={chart_y(typical)}
    />
  }
}
