// Turns what the player does with the pointer or the keys into a guess.
import ./journey { Round }
import ./layout { Layout, Placed }
import ./line { max_length }
import ./point { Point }
import ./river { River }
import ./score { Guess, Kind }

// How far one press of a key moves a guess.
pub table Step | links: Int {
  fine         | 1
  ordinary     | 10
}

// Whether a guess will be scored against the true length of the round's river, or of the longer of
// its two. A flag has to stand on the river, and a pick has to be one of the two. Only claims use
// this.
pub fn is_about(guess: Guess, round: Round) -> Bool {
  match round {
    :single(river, _) => guess.actual == river.course.points.size - 1
      and (guess.kind == :ribbon or guess.kind == :flag and guess.given <= guess.actual)
    :pair(pair) => {
      (a, b) = (pair.wide.course.points.size - 1, pair.narrow.course.points.size - 1)
      guess.kind == :pick and guess.actual == max(a, b) and (guess.given == a or guess.given == b)
    }
  }
}

pub fn pointed_at(pointer: Point, tool: Kind, round: Round, layout: Layout) -> Guess {
  claim is_about(result, round)
  claim if round is :single(_, _) { (result.kind == :flag) == (tool == :flag) }

  match round {
    :single(river, _) if tool == :flag => flag(nearest_link(layout.lines[0], pointer), river)
    :single(river, _) => ribbon(layout.ribbon_ending_at(pointer.x), river)
    :pair(pair) => {
      divide = (layout.lines[0].bounds().bottom + layout.lines[1].bounds().top) / 2.0
      pair.pick(pair.rivers()[if pointer.y < divide { 0 } else { 1 }])
    }
  }
}

// A flag that hasn't been planted sets out from the source. In a pair, a step up picks the northern
// river.
pub fn nudged(
  draft: Guess?,
  steps: Int,
  step: Step,
  tool: Kind,
  round: Round,
  layout: Layout,
) -> Guess {
  claim is_about(result, round)
  claim if round is :single(_, _) { (result.kind == :flag) == (tool == :flag) }
  claim if round is :single(river, _) and draft is some(was) {
    limit = if tool == :flag { river.length() } else { 4000 }
    result.given == max(1, min(was.given + (if step == :fine { 1 } else { 10 }) * steps, limit))
  }

  links = steps * step.links
  match round {
    :single(river, _) if tool == :flag => flag((draft?.given else 0) + links, river)
    :single(river, _) => ribbon((draft?.given else layout.slack_ribbon()) + links, river)
    :pair(pair) => pair.pick(pair.rivers()[if steps > 0 { 0 } else { 1 }])
  }
}

// However short the river is, and wherever the guess stands, some number of some step gets full
// marks.
pub proof fn keys_reach_full_marks(was: Guess, river: River, tool: Kind, layout: Layout) {
  claim any step: Step {
    any steps: Int {
      nudged(was, steps, step, tool, :single(river, tool), layout).points() == 100
    }
  }

  spec target = if tool == :flag { river.length() / 2 } else { river.length() }
  prove nudged(was, target - was.given, :fine, tool, :single(river, tool), layout).points() == 100
}

fn ribbon(links: Int, river: River) -> Guess {
  Guess { kind: :ribbon, given: links.clamp(1, max_length), actual: river.length() }
}

fn flag(links: Int, river: River) -> Guess {
  Guess { kind: :flag, given: links.clamp(1, river.length()), actual: river.length() }
}

fn nearest_link(line: Placed, pointer: Point) -> Int {
  claim 0 <= result <= line.shape.length()
  claim every link in 0..=line.shape.length() { not is_nearer(line, link, result, pointer) }

  var nearest = 0
  for link in 1..=line.shape.length() {
    if line.at(link).squared_distance(pointer) < line.at(nearest).squared_distance(pointer) {
      nearest = link
    }
  }

  nearest
}

spec fn is_nearer(line: Placed, link: Int, other: Int, pointer: Point) -> Bool {
  require 0 <= link < line.shape.points.size and 0 <= other < line.shape.points.size

  line.at(link).squared_distance(pointer) < line.at(other).squared_distance(pointer)
}
