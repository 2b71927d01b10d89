// Turns what the player does with the pointer or the keys into a guess.
import ./journey { Round }
import ./layout { Layout, Placed }
import ./line { max_length }
import ./point { Point }
import ./river { River }
import ./score { Guess, Kind }

// One press of an arrow moves a guess by a kilometer.
const links_per_step = 10

pub fn pointed_at(pointer: Point, tool: Kind, round: Round, layout: Layout) -> Guess {
  match round {
    :single(river, _) if tool == :flag => flag(nearest_link(layout.lines[0], pointer), river)
    :single(river, _) => ribbon(layout.ribbon_ending_at(pointer.x), river)
    :pair(pair) => {
      divide = (layout.lines[0].bounds().bottom + layout.lines[1].bounds().top) / 2.0
      pair.pick(pair.rivers()[if pointer.y < divide { 0 } else { 1 }])
    }
  }
}

// A flag that hasn't been planted sets out from the source. In a pair, a step up picks the northern
// river.
pub fn nudged(draft: Guess?, steps: Int, tool: Kind, round: Round, layout: Layout) -> Guess {
  links = steps * links_per_step
  match round {
    :single(river, _) if tool == :flag => flag((draft?.given else 0) + links, river)
    :single(river, _) => ribbon((draft?.given else layout.slack_ribbon()) + links, river)
    :pair(pair) => pair.pick(pair.rivers()[if steps > 0 { 0 } else { 1 }])
  }
}

fn ribbon(links: Int, river: River) -> Guess {
  Guess { kind: :ribbon, given: links.clamp(1, max_length), actual: river.length() }
}

fn flag(links: Int, river: River) -> Guess {
  Guess { kind: :flag, given: links.clamp(1, river.length()), actual: river.length() }
}

fn nearest_link(line: Placed, pointer: Point) -> Int {
  var nearest = 0
  for link in 1..=line.shape.length() {
    if line.at(link).squared_distance(pointer) < line.at(nearest).squared_distance(pointer) {
      nearest = link
    }
  }

  nearest
}
