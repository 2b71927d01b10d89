// Draws what's laid on the map: the ribbon, and the names and measurements.
import ./layout { Placed, Stage }
import ./marks { Flagpole, Lettering, full_pole, type_size }
import ./paths { spot, through }
import ./point { Point }
import ./rows { half_hem }

pub view Ribbon(pin: Point, width: F64) {
  <g class="ribbon" transform="translate({spot(pin)})">
    <rect class="silk" y="-13" width={width} height="26"/>
    <path class="stitches" d="M0,-9.5h{width}M0,9.5h{width}"/>
    <path class="hem" d="M0,{-half_hem}v{2.0 * half_hem}M{width},{-half_hem}v{2.0 * half_hem}"/>
  </g>
}

// The grip at the ribbon's end, which invites a drag until it has had one. On the very shortest
// ribbons it stops where it's still whole.
pub view Grip(at: Point, is_untouched: Bool) {
  <g class="grip" transform="translate({spot(Point { ..at, x: max(at.x, 22.0) })})">
    if is_untouched {
      <circle class="pulse" r="19"/>
      <text class="label" x="32" y="6">"Drag to stretch"</text>
    }
    <circle class="knob" r="19"/>
    <path class="arrows" d="M-5,-6l-6,6 6,6M5,-6l6,6 -6,6"/>
  </g>
}

// The ribbon lies along whichever river of a pair has been picked.
pub view Picked(stream: Placed) { <path class="picked" d={through(stream.points())}/> }

pub view Flag(pole: Flagpole) {
  <g class="flag" transform="translate({spot(pole.foot)})">
    <path
      class="pennant"
      transform="translate(0,{full_pole - pole.height}) scale({pole.way},1)"
      d="M0,-52c10,-5 18,7 32,3l-8,9 9,9c-14,4 -22,-8 -33,-3z"
    />
    <path class="pole" d="M0,0v{-pole.height}"/>
    <circle class="knob" r="5"/>
  </g>
}

// A stake that marks the true middle of a straight river, and goes `depth` below it.
pub view Stake(at: Point, depth: F64) {
  <path class="stake" d="M{spot(at)}m0,-16v{16.0 + depth}"/>
}

// A label that's centered on a point, but is kept inside the stage.
pub view Label(
  at: Point,
  words: Str,
  stage: Stage,
  tone: Literal = "plain",
  largest: F64 = type_size,
) {
  fit = Lettering(at, words, stage, largest: largest)

  <text class="label centered {tone}" x={fit.at.x} y={fit.at.y} style.font-size="{fit.size}px">
    {words}
  </text>
}
