// Draws one frame of a round: the paper, the map, the rivers and the guess.
import ./frame { Frame }
import ./land_view { Land }
import ./layout { Layout, Placed }
import ./marks_view { Grip, Label, Ribbon }
import ./motion { eased }
import ./playhead { Playhead }
import ./point { Point }
import ./river { River }
import ./score { Guess }
import ./stream_view { Stream }
import ./wording { km }

pub view Board(rivers: List<River>, layout: Layout, playhead: Playhead, guess: Guess?) {
  live frame = Frame(rivers, layout, playhead, guess)

  stage = layout.stage
  loosened = playhead.done(:loosening)

  <div class="layer ruled"></div>
  <div class="layer" style.opacity="{eased(loosened * 2.0 - 1.0)}">
    <Land layout={layout} scale={@frame.map_scale}/>
  </div>
  <svg class="layer board" viewBox="0 0 {stage.width} {stage.height}" aria-hidden="true">
    if playhead.is_past(:loosening) {
      <Stretched layout={layout} frame={@frame} playhead={playhead} guess={guess}/>
    }
    for i, stream in @frame.streams key i {
      <Stream
        stream={stream}
        written={min(playhead.done(:writing) * 1.15, 1.0)}
        wetness={eased(loosened)}
      />
      <Name river={rivers[i]} stream={stream} layout={layout} playhead={playhead}/>
    }
  </svg>
}

// The name is over the river's course, and then at its mouth, along with its length.
view Name(river: River, stream: Placed, layout: Layout, playhead: Playhead) {
  if playhead.act == :guessing {
    bounds = stream.bounds()
    <Label
      at={Point { x: bounds.center().x, y: bounds.top - 16.0 }}
      words="The {river.name}"
      stage={layout.stage}
      tone="of-water"
    />
  } else if playhead.act == :settled {
    <Label
      at={stream.mouth() - Point { y: 26.0 }}
      words="{river.name}, {km(F64(river.length()))}"
      stage={layout.stage}
      tone="of-water"
    />
  }
}

view Stretched(layout: Layout, frame: Frame, playhead: Playhead, guess: Guess?) {
  (pin, scale) = (frame.pin, frame.scale)
  links = F64(guess?.given else layout.slack_ribbon())
  end = pin + Point { x: links * scale }

  <Ribbon pin={pin} width={links * scale}/>
  if playhead.act == :guessing {
    <Grip at={end} is_untouched={guess is none}/>
  } else {
    <Label
      at={end + Point { y: 39.0 }}
      words="Your ribbon, {km(links)}"
      stage={layout.stage}
      tone="of-guess"
    />
  }
}
