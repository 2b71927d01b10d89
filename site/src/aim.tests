import ./frame { Frame }
import ./journey
import ./layout { Stage }
import ./playhead { Playhead }

const stages: List<Stage> = [Stage {}, Stage { width: 360.0, height: 400.0 }]

fn laid_out(round: Round, stage: Stage) -> Layout {
  Layout(round.rivers().map(river => river.course), stage)
}

fn shown(round: Round, layout: Layout, guess: Guess?) -> Frame {
  Frame(round.rivers(), layout, Playhead { act: :guessing }, guess)
}

test "pointing at a river as it's drawn plants the flag on that link, or picks that river" {
  stage = each(stages)
  for round in journey.rounds(2)[..6] {
    layout = laid_out(round, stage)
    for stream in shown(round, layout, none).streams {
      for link in 1..=stream.shape.length() by 97 {
        guess = pointed_at(stream.at(link), :flag, round, layout)
        expect guess.given == if round is :pair(_) { stream.shape.length() } else { link }
      }
    }
  }
}

test "the ribbon is drawn to within half a link of the pointer, however far the map draws back" {
  stage = each(stages)
  for round in journey.rounds(2)[..2] {
    layout = laid_out(round, stage)
    for percent in 1..=70 by 3 {
      x = stage.pin().x + stage.room() * F64(percent) / 100.0
      guess = pointed_at(Point { x }, :ribbon, round, layout)
      frame = shown(round, layout, guess)
      expect (frame.pin.x + F64(guess.given) * frame.scale).is_near(x, frame.scale / 2.0)
    }
  }
}
