import ./journey

const stages: List<Stage> = [Stage {}, Stage { width: 360.0, height: 400.0 }]

fn layouts(stage: Stage) -> List<Layout> {
  journey.rounds(4).map(round => Layout(round.rivers().map(river => river.course), stage))
}

test "every river fits on the stage, and those of a pair don't overlap" {
  stage = each(stages)
  for layout in layouts(stage) {
    var floor = 0.0
    for line in layout.lines {
      bounds = line.bounds()
      expect 0.0 < bounds.left < bounds.right < stage.width
      expect floor < bounds.top < bounds.bottom < stage.height
      floor = bounds.bottom
    }
  }
}

test "a ribbon of any length ends on the stage, and pointing at its end gives that length" {
  stage = each(stages)
  for layout in layouts(stage) {
    for links in 1..=max_length by 31 {
      end = stage.pin().x + F64(links) * layout.scale_for_ribbon(links)
      expect end < stage.width and layout.ribbon_ending_at(end) == links
    }
  }
}
