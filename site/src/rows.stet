// What lies above and below the straight river at each kind of verdict. A friend's guess goes
// below, and the player's own labels make way for it.
//
// Ribbon          Two ribbons       Flag            Two flags         Pick            Two picks
//
//                 name              "Your flag"     "Your flag"                       name, with
// name            "Your ribbon"     flag, name      flag, name        name            "your pick"
// ~~~ river ~~~   ~~~ river ~~~     ~~~ river ~~~   ~~~ river ~~~     ~~~ river ~~~   ~~~ river ~~~
// "Your ribbon"   friend's ribbon   stake           "Halfway"                         their words
//                 their words       "Halfway"       friend's flag
//                                                   their words
//
// A row is how many pixels below the river something is, so one above it is negative. A label's row
// is its baseline.
import ./layout { Stage }
import ./marks { Flagpole, Lettering, margin, type_size }
import ./point { Point }
import ./score { Kind }

// How far these marks go on each side of their rows. The views draw them at these sizes.
pub const half_hem = 19.0
pub const half_rival = 9.0
pub const half_ring = 13.0

// A label's letters rise this far from its baseline, and it keeps a gap from a mark that's over it.
const letter_height = 18.0
const gap = 2.0
const line_height = 26.0

const first_above = -line_height
const second_above = -2.0 * line_height
const under_ribbon = half_hem + gap + letter_height
const under_long_stake = under_ribbon + 23.0

// These are measured up from the top of the flag's pole.
const label_over_pole = 12.0
const name_over_pole = 40.0
const least_headroom = 3.0
const full_headroom = name_over_pole + type_size

// `name` is the row of the river's name, and `measure` that of "Your ribbon" or of "Halfway".
// `headroom` is what a pole leaves free at the top of the map.
pub type Rows {
  name: F64,
  pub readonly measure: F64 = under_ribbon,
  headroom: F64 = least_headroom,
  pub readonly tells_own_pick: Bool = false,
}

// `own` is the kind of the player's guess. To make room for a friend's flag, a low map lifts the
// river, so there the pole has to leave room for both of the labels that may be over it.
pub table rows_for(own: Kind, has_rival: Bool) -> Rows {
  :ribbon | false => Rows { name: first_above, measure: under_ribbon }
  :ribbon | true  => Rows { name: second_above, measure: first_above }
  :flag   | false => Rows { name: first_above, measure: under_long_stake }
  :flag   | true  => Rows { name: first_above, measure: under_ribbon, headroom: full_headroom }
  :pick   | false => Rows { name: first_above }
  :pick   | true  => Rows { name: first_above, tells_own_pick: true }
}

// A friend's guess is a little below the lowest of the player's marks, which is the ribbon or
// "Halfway". A pick is ringed on the river itself, so its row only serves to place its words.
pub table rival_row(own: Kind) -> F64 {
  :ribbon => half_hem + 3.0 + half_rival
  :flag   => under_ribbon + 8.0 + half_rival
  :pick   => half_ring + 5.0 - caption_top
}

// The friend's words start this far below the row of their guess. From there, these are the
// baselines of one line, or of two in small type.
pub const caption_top = half_rival + gap
pub const only_line = letter_height
pub const upper_line = 13.0
pub const lower_line = 29.0

// How much of the map a friend's guess needs under the river. frame.stet lifts the river for it.
pub fn rival_depth(own: Kind) -> F64 { rival_row(own) + caption_top + lower_line + margin }

// Whether the friend's words fit between the two rivers of a pair, clear of the lower one's name.
pub fn fits_between(own: Kind, apart: F64) -> Bool {
  apart > rival_depth(own) + line_height + letter_height
}

// The headroom grows as the river is lifted, so that the pole never jumps.
pub fn Rows.pole(self, foot: Point, stage: Stage, lifted: F64) -> Flagpole {
  Flagpole(foot, stage, least_headroom + (@headroom - least_headroom) * lifted)
}

pub fn flag_label_row(pole: Flagpole) -> F64 { -(pole.height + label_over_pole) }

// A name that the flag would stand in front of goes over the flag's own label.
pub fn Rows.name_row(self, name: Lettering, pole: Flagpole?) -> F64 {
  if pole is some(flag) and flag.is_in_front_of(name) {
    -(flag.height + name_over_pole)
  } else {
    @name
  }
}

// The stake stops short of the label that has this baseline.
pub fn stake_foot(baseline: F64) -> F64 { baseline - (letter_height + gap) }
