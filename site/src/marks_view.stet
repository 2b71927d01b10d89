// Draws what's laid on the map: the ribbon, and the names and measurements.
import ./layout { Placed, Stage }
import ./paths { spot, through }
import ./point { Point }

pub view Ribbon(pin: Point, width: F64) {
  <g class="ribbon" transform="translate({spot(pin)})">
    <rect class="silk" y="-13" width={width} height="26"/>
    <path class="stitches" d="M0,-9.5h{width}M0,9.5h{width}"/>
    <path class="hem" d="M0,-19v38M{width},-19v38"/>
  </g>
}

// The grip at the ribbon's end, which invites a drag until it has had one.
pub view Grip(at: Point, is_untouched: Bool) {
  <g class="grip" transform="translate({spot(at)})">
    if is_untouched {
      <circle class="pulse" r="19"/>
      <text class="label" x="32" y="6">"Drag to stretch"</text>
    }
    <circle class="knob" r="19"/>
    <path class="arrows" d="M-5,-6l-6,6 6,6M5,-6l6,6 -6,6"/>
  </g>
}

// The ribbon lies along whichever river of a pair has been picked.
pub view Picked(stream: Placed) { <path class="picked" d={through(stream.points())}/> }

pub view Flag(at: Point) {
  <g class="flag" transform="translate({spot(at)})">
    <path class="pennant" d="M0,-52c10,-5 18,7 32,3l-8,9 9,9c-14,4 -22,-8 -33,-3z"/>
    <path class="pole" d="M0,0v-54"/>
    <circle class="knob" r="5"/>
  </g>
}

// A stake that marks the true middle of a straight river.
pub view Stake(at: Point) { <path class="stake" d="M{spot(at)}m0,-16v58"/> }

// A label that's centered on a point, but is kept inside the stage.
pub view Label(at: Point, words: Str, stage: Stage, tone: Literal = "plain") {
  half = min(F64(words.char_count()) * 4.4 + 8.0, stage.width / 2.0)

  <text class="label centered {tone}" x={at.x.clamp(half, stage.width - half)} y={max(at.y, 18.0)}>
    {words}
  </text>
}
