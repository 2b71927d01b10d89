// Turns what the player does with the pointer or the keys into a guess.
import ./layout { Layout, Placed }
import ./line { max_length }
import ./point { Point }
import ./river { River }
import ./score { Guess, Kind }

// One press of an arrow moves a guess by a kilometer.
const links_per_step = 10

pub fn pointed_at(pointer: Point, tool: Kind, river: River, layout: Layout) -> Guess {
  if tool == :flag { return flag(nearest_link(layout.lines[0], pointer), river) }
  ribbon(layout.ribbon_ending_at(pointer.x), river)
}

// A flag that hasn't been planted sets out from the source.
pub fn nudged(draft: Guess?, steps: Int, tool: Kind, river: River, layout: Layout) -> Guess {
  links = steps * links_per_step
  if tool == :flag { return flag((draft?.given else 0) + links, river) }
  ribbon((draft?.given else layout.slack_ribbon()) + links, river)
}

fn ribbon(links: Int, river: River) -> Guess {
  Guess { kind: :ribbon, given: links.clamp(1, max_length), actual: river.length() }
}

fn flag(links: Int, river: River) -> Guess {
  Guess { kind: :flag, given: links.clamp(1, river.length()), actual: river.length() }
}

fn nearest_link(line: Placed, pointer: Point) -> Int {
  var nearest = 0
  for link in 1..=line.shape.length() {
    if line.at(link).squared_distance(pointer) < line.at(nearest).squared_distance(pointer) {
      nearest = link
    }
  }

  nearest
}
