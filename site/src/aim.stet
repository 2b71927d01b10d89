// Turns what the player does with the pointer or the keys into a guess.
import ./layout { Layout }
import ./line { max_length }
import ./point { Point }
import ./river { River }
import ./score { Guess }

// One press of an arrow moves a guess by a kilometer.
const links_per_step = 10

pub fn stretched_to(pointer: Point, river: River, layout: Layout) -> Guess {
  ribbon(layout.ribbon_ending_at(pointer.x), river)
}

pub fn nudged(draft: Guess?, steps: Int, river: River, layout: Layout) -> Guess {
  ribbon((draft?.given else layout.slack_ribbon()) + steps * links_per_step, river)
}

fn ribbon(links: Int, river: River) -> Guess {
  Guess { kind: :ribbon, given: links.clamp(1, max_length), actual: river.length() }
}
