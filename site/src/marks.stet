// How the flag and the labels fit on the stage, in its pixels.
import ./layout { Stage }
import ./point { Point }

pub const type_size = 19.0
pub const margin = 8.0

// A label's words are centered on `at`, which is on their baseline.
pub data Lettering { at: Point, size: F64, half_width: F64 }

// It's as near to `at` as the stage's edges allow, and in smaller type if it's wider than the
// stage.
pub fn Lettering.new(at: Point, words: Str, stage: Stage, largest: F64 = type_size) -> Lettering {
  var ems = 0.0
  for letter in words.chars { ems += ems_wide(letter) }
  size = min(largest, (stage.width - 2.0 * margin) / ems)
  half_width = size * ems / 2.0
  x = max(margin + half_width, min(at.x, stage.width - margin - half_width))
  Lettering { at: Point { x, y: at.y.clamp(type_size, stage.height - margin) }, size, half_width }
}

// The font is whichever serif the device has, so these are on the wide side.
table ems_wide(letter: Char) -> F64 {
  ' ' or ',' or '.' or 'f' or 'i' or 'j' or 'l' or 't' => 0.36
  'm' or 'w' or 'M' or 'W' or '@' or '%' => 1.0
  'a'..='z' or '0'..='9'                 => 0.58
  ' '..='\u{24f}'                        => 0.8
  else                                   => 1.2
}

pub const full_pole = 54.0
const least_pole = 24.0
const pennant_width = 34.0

// `way` is 1 if the pennant flies east, and -1 if it flies west.
pub data Flagpole { foot: Point, height: F64, way: F64 }

// The pole is shorter at the top of the map, where it leaves `headroom` above it, and the pennant
// flies west at its eastern edge.
pub fn Flagpole.new(foot: Point, stage: Stage, headroom: F64) -> Flagpole {
  way = if foot.x + pennant_width < stage.width { 1.0 } else { -1.0 }
  Flagpole { foot, height: (foot.y - headroom).clamp(least_pole, full_pole), way }
}

// Whether the flag would stand in front of these words, if they were level with it. On a short
// pole, its own label comes down to their level too.
pub fn Flagpole.is_in_front_of(self, words: Lettering) -> Bool {
  if @height < full_pole { return true }
  middle = @foot.x + @way * pennant_width / 2.0
  (middle - words.at.x).abs() < pennant_width / 2.0 + words.half_width + margin
}
