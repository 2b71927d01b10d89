// Draws a river, as ink or as water or as anything between.
import ./layout { Placed, Water, river_width }
import ./paths

// `written` is how much of the line the pen has drawn, and `wetness` how far it has turned to
// water.
pub view Stream(index: Int, stream: Placed, clearance: F64, written: F64, wetness: F64) {
  count = (F64(stream.shape.points.size) * written).to_int_clamped(1, stream.shape.points.size)
  points = stream.points()[..count].list()
  water = Water(river_width(stream.scale, clearance))
  start_width = wetted(2.0, water.at_source, wetness)
  end_width = wetted(2.0, water.at_mouth, wetness)

  <g class="stream-{index}" style.--wetness="{wetness * 100.0}%">
    <path
      class="water"
      d={paths.band(points, start_width, end_width)}
      stroke-width={wetted(1.8, water.banks, wetness)}
    />
    <path
      class="current"
      d={paths.through(points)}
      opacity={wetness}
      stroke-width={min(start_width, 1.2)}
    />
    <circle class="source" cx={stream.source.x} cy={stream.source.y} r={4.5 * wetness}/>
    if written < 1.0 {
      tip = points[count - 1]
      <g class="pen" transform="translate({paths.spot(tip)}) rotate(32)">
        <path class="holder" d="M-5.5,-34 -7,-60 -2.5,-170 2.5,-170 7,-60 5.5,-34Z"/>
        <path class="nib" d="M0,0C-2,-10 -8,-16 -7,-24L-5,-35H5L7,-24C8,-16 2,-10 0,0ZV-20"/>
      </g>
    }
  </g>
}

fn wetted(as_ink: F64, as_water: F64, wetness: F64) -> F64 {
  as_ink + (as_water - as_ink) * wetness
}
