// Makes up rivers' names, and writes them in a cursive hand that never lifts the pen.
import random { Rng }
import ./line { smoothed }
import ./point { Point }

const name_heads: List<Text> = [
  "Bell", "Dell", "Ell", "Fell", "Gull", "Glen", "Hall", "Holl", "Hull", "Lang", "Lull", "Lyn",
  "Mell", "Well", "Wend", "Yell", "Eb", "Fen", "Meld", "Flow", "Boul", "Dun",
]

const name_tails: List<Text> = [
  "ow", "ey", "en", "una", "ely", "ona", "ade", "enne", "aby", "umel", "edale", "awell",
]

pub fn river_name(edit rng: Rng) -> Text {
  name_heads[rng.below(name_heads.size)] + name_tails[rng.below(name_tails.size)]
}

// The places that the pen passes through, as x and then y. Here y is the height above the baseline,
// and a small letter is 10 high. A place that's given twice is a sharp point.
table knots(letter: u8) -> Str {
  'a'  => "2,4 5,9 9,9.5 9,9.5 5.5,10 2.4,6 3,1 6,1 9,6 10,10 10,10 9.5,3 11.5,0"
  'b'  => "2.5,4 6.5,13 7,20 5,22 3.2,18 3,8 3.6,1.8 6,0 9,3 9.4,8 8,10 7.4,8 10,6.5"
  'd'  => "2,4 5,9 9,9.5 9,9.5 5.5,10 2.4,6 3,1 6,1 10,8 12.6,16 12.4,21 10.4,20 9.6,11 10,2.5 12,0"
  'e'  => "2,2.2 6,5.6 6.6,8.8 4.4,10 2.4,7 2.8,2 5.6,0"
  'f'  => "2.5,4 6.5,13 7,20 5,22 3.2,18 3,4 3,-8 4.6,-12 6.6,-8 6,-2 3.4,1 3.4,1 6.5,0.5"
  'g'  => "2,4 5,9 9,9.5 9,9.5 5.5,10 2.4,6 3,1 6,1 9,6 10,10 10,10 9.8,0 9,-9 6.4,-12 5,-9 7.5,-4 11.5,0"
  'h'  => "2.5,4 6.5,13 7,20 5,22 3.2,18 3,9 3,0 3,0 5,7 8,10 9.8,7.5 9.8,2.5 11.8,0"
  'l'  => "2.5,4 6.5,13 7,20 5,22 3.2,18 3,8 3.8,1.8 6.2,0"
  'm'  => "1,5 3,10 4.6,7.5 4.4,0 4.4,0 6.2,7 8.8,10 10.4,7.5 10.2,0 10.2,0 12,7 14.6,10 16.2,7.5 16.2,2.5 18,0"
  'n'  => "1,5 3,10 4.6,7.5 4.4,0 4.4,0 6.4,7 9.2,10 11,7.5 11,2.5 13,0"
  'o'  => "2,4 4.4,9 7.4,10 7.4,10 4.4,9.2 2.6,5 4,0.6 7.4,0.8 9.4,5.4 8.4,9.6 6.6,9 8,7 11,7"
  'u'  => "1.4,4 3,10 3,10 2.6,3 4.6,0 7.6,3.5 9.3,10 9.3,10 9,3 11,0"
  'w'  => "1.4,4 3,10 3,10 2.6,3 4.4,0 7,3.5 8.4,9 8.4,9 8.2,3 10.2,0 13.4,3 14,8 12.8,10 12.2,8 15,6.5"
  'y'  => "1.4,4 3,10 3,10 2.6,3 4.6,0 7.6,3.5 9.3,10 9.3,10 9.2,0 8.4,-9 5.8,-12 4.4,-9 7,-4 11,0"
  else => ""
}

const letter_gap = 2.2
const samples_per_knot = 8

// The path of a pen that writes `word` in small letters. The slant and the wobble differ each time.
pub fn written(word: Str, edit rng: Rng) -> List<Point> {
  slant = 0.2 + 0.25 * rng.float()
  var places: List<Point> = [Point { x: -7.0, y: 2.0 }, Point { x: -3.0, y: 0.0 }]
  var left = 0.0
  for letter in word.lower_ascii().bytes {
    shape = letter_shape(letter)
    last = shape.last() else continue
    (size, rise) = (0.94 + 0.16 * rng.float(), rng.float() - 0.5)
    places.extend(shape.map(knot => knot * size + Point { x: left, y: rise }))
    left += last.x * size + letter_gap
  }

  places.extend([Point { x: left + 2.0, y: 3.0 }, Point { x: left + 7.0, y: 7.0 }])
  slanted = places.map(place => Point { x: place.x + place.y * slant, y: -place.y })
  smoothed(curve_through(slanted), 2)
}

fn letter_shape(letter: u8) -> List<Point> {
  knots(letter).words().list().map(pair => read_knot(pair) else panic("a knot is mistyped"))
}

fn read_knot(pair: Str) -> Point? {
  (x, y) = pair.cut(',')
  Point { x: try x.to_float(), y: try (try y).to_float() }
}

// A Catmull-Rom spline, which passes through every place.
fn curve_through(places: [Point]) -> List<Point> {
  var curve = List<Point>()
  for i in 1..places.size {
    (from, to) = (places[i - 1], places[i])
    if from == to { continue }
    (before, after) = (places[max(i - 2, 0)], places[min(i + 1, places.size - 1)])
    (leaving, arriving) = (from + (to - before) / 6.0, to - (after - from) / 6.0)
    for sample in 0..samples_per_knot {
      curve.push(bezier(from, leaving, arriving, to, F64(sample) / F64(samples_per_knot)))
    }
  }

  curve
}

fn bezier(a: Point, b: Point, c: Point, d: Point, t: F64) -> Point {
  middle = b.toward(c, t)
  a.toward(b, t).toward(middle, t).toward(middle.toward(c.toward(d, t), t), t)
}
