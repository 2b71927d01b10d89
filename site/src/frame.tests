import ./doodles { scribbled }
import ./journey
import ./playhead { Act }
import ./reading { measured }
import ./score { Kind }

fn samples() -> List<List<River>> {
  westward = scribbled([(600.0, 0.0), (300.0, 100.0), (0.0, 0.0)]).river()
  southward = scribbled([(0.0, 0.0), (40.0, 200.0), (0.0, 400.0)]).river()
  journey.rounds(1)[..3].map(round => round.rivers()) + [[westward], [southward]]
}

test "all of each river stays on the stage while it's pulled, however bad the guess" {
  stage = each(Stage {}, Stage { width: 360.0, height: 400.0 })
  (kind, given) = each((Kind.ribbon, 1), (Kind.ribbon, 4000), (Kind.flag, 100))
  for rivers in samples() {
    layout = Layout(rivers.map(river => river.course), stage)
    guess = Guess {
      kind: if rivers.size == 2 { :pick } else { kind },
      given,
      actual: rivers[0].length(),
    }

    for act in [Act.lifting, Act.pulling, Act.settled] {
      for tenth in 0..10 {
        for stream in Frame(
          rivers,
          layout,
          Playhead { act, share: F64(tenth) / 10.0 },
          guess,
        ).streams {
          bounds = stream.bounds()
          expect 0.0 <= bounds.left and bounds.right <= stage.width
          expect 0.0 <= bounds.top and bounds.bottom <= stage.height
        }
      }
    }
  }
}

// The proof that a line is drawn to scale takes the scale's range as given, and would allow 0.
test "in every act a river measures as long as a true ribbon, and it's pulled from the pin" {
  stage = each(Stage { width: 3800.0, height: 2000.0 }, Stage { width: 320.0, height: 200.0 })
  (kind, given) = each((Kind.ribbon, 1), (Kind.ribbon, 4000), (Kind.flag, 100))
  for rivers in samples() {
    layout = Layout(rivers.map(river => river.course), stage)
    guess = Guess { kind: if rivers.size == 2 { :pick } else { kind }, given, actual: 1000 }
    for act in Act.all {
      playhead = Playhead { act, share: 0.4 }
      frame = Frame(rivers, layout, playhead, guess)
      expect 0.01 < frame.scale < 100.0
      for i, river in rivers {
        expect measured(frame.streams[i].points()).is_near(frame.ribbon_width(river.length()), 1e-6)
      }

      if playhead.is_past(:lifting) { expect frame.streams[0].source.distance(frame.pin) < 1e-6 }
    }
  }
}
