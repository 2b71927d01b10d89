// Draws the map that lies under the rivers.
import ./layout { Layout, Water, river_width }
import ./paths
import ./point { Point }
import ./scenery { Scenery }

// The map is drawn at `scale`, and shrinks toward the layout's center.
pub view Land(layout: Layout, scale: F64, clearance: F64) {
  live scenery = Scenery(layout)
  live courses = layout.lines.map(line => paths.through(line.points())).join("")

  zoom = scale / layout.scale
  water = Water(river_width(layout.scale, clearance))

  <svg viewBox="0 0 {layout.stage.width} {layout.stage.height}" aria-hidden="true">
    <g transform="translate({paths.spot(layout.center * (1.0 - zoom))}) scale({zoom})">
      <path class="valley" d={@courses} stroke-width="92"/>
      <path class="valley" d={@courses} stroke-width="44"/>
      <path class="bed" d={@courses} stroke-width={min(water.at_source + water.banks, 2.5)}/>
      <path class="peaks" d={@scenery.peaks}/>
      <path class="shadows" d={@scenery.shadows}/>
      <path class="crowns" d={@scenery.crowns}/>
      <path class="stems" d={@scenery.stems}/>
      <Sea outline={@scenery.sea}/>
      for i, lake in @scenery.lakes key i {
        <ellipse class="lake" cx={lake.x} cy={lake.y} rx="17" ry="12"/>
      }
    </g>
    // On a narrow or a low map, it would be under the verdict's labels. A pair's reach higher.
    least_height = if layout.lines.size == 1 { 350.0 } else { 440.0 }
    if not layout.stage.is_narrow() and layout.stage.height >= least_height {
      <Compass at={Point { x: layout.stage.width - 70.0, y: 84.0 }}/>
    }
  </svg>
}

// Copies of the coast, further and further out, stand for the waves.
view Sea(outline: Str) {
  <path class="sea" d={outline}/>
  for offset in [7, 17, 32, 54] {
    <path
      class="wave"
      d={outline}
      transform="translate({offset})"
      opacity={0.6 - F64(offset) / 120.0}
    />
  }
}

view Compass(at: Point) {
  <g class="compass" transform="translate({paths.spot(at)})">
    <circle r="24"/>
    for quarter in 0..4 {
      <g transform="rotate({quarter * 90})">
        <path d="M0,0 0,-38 6,-6Z" class="shaded"/>
        <path d="M0,0 0,-38 -6,-6Z"/>
      </g>
    }
    <text y="-45">"N"</text>
  </g>
}
