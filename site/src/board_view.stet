// Draws one frame of a round: the paper, the map, the rivers and the guess.
import ./banks { clearance_of }
import ./frame { Frame }
import ./land_view { Land }
import ./layout { Layout, Placed, Stage }
import ./marks_view { Flag, Grip, Label, Picked, Ribbon, Stake }
import ./motion { eased }
import ./pair { is_picked }
import ./playhead { Playhead }
import ./point { Point }
import ./river { River }
import ./score { Guess, Kind }
import ./stream_view { Stream }
import ./wording { km }

pub view Board(rivers: List<River>, layout: Layout, playhead: Playhead, tool: Kind, guess: Guess?) {
  live frame = Frame(rivers, layout, playhead, guess)

  // The rivers of a pair are drawn alike, so both are as narrow as the curlier needs.
  live clearance =
    rivers.map(river => clearance_of(river.course)).min() else panic("a round has a river")

  stage = layout.stage
  loosened = playhead.done(:loosening)

  <div class="layer ruled"></div>
  <div class="layer" style.opacity="{eased(loosened * 2.0 - 1.0)}">
    <Land layout={layout} scale={@frame.map_scale} clearance={@clearance}/>
  </div>
  <div class="layer mist" style.opacity="{0.4 * playhead.done(:lifting)}"></div>
  <svg class="layer board" viewBox="0 0 {stage.width} {stage.height}" aria-hidden="true">
    if tool == :flag and playhead.is_past(:lifting) and guess is some(flag) {
      <Ribbon pin={@frame.pin} width={@frame.ribbon_width(flag.given)}/>
    } else if tool == :ribbon and playhead.is_past(:loosening) {
      <Stretched layout={layout} frame={@frame} playhead={playhead} guess={guess}/>
    }
    for i, stream in @frame.streams key i {
      if playhead.is_past(:loosening) and is_picked(rivers[i], guess) { <Picked stream={stream}/> }
      <Stream
        index={i}
        stream={stream}
        clearance={@clearance}
        written={min(playhead.done(:writing) * 1.15, 1.0)}
        wetness={eased(loosened)}
      />
      <Name river={rivers[i]} stream={stream} layout={layout} playhead={playhead}/>
    }
    if tool == :flag and playhead.is_past(:loosening) and guess is some(flag) {
      <Planted stream={@frame.streams[0]} guess={flag} stage={stage} playhead={playhead}/>
    } else if playhead.act == :guessing and tool == :flag {
      <Label
        at={Point { x: layout.center.x, y: stage.pin().y }}
        words="Press the river to plant the flag"
        stage={stage}
      />
    }
  </svg>
}

// The name is over the river's course, and then at its mouth, along with its length.
view Name(river: River, stream: Placed, layout: Layout, playhead: Playhead) {
  if playhead.act == :guessing {
    bounds = stream.bounds()
    <Label
      at={Point { x: bounds.center().x, y: bounds.top - 16.0 }}
      words="The {river.name}"
      stage={layout.stage}
      tone="river-name"
    />
  } else if playhead.act == :settled {
    <Label
      at={stream.mouth() - Point { y: 26.0 }}
      words="{river.name}, {km(F64(river.length()))}"
      stage={layout.stage}
      tone="river-name"
    />
  }
}

view Stretched(layout: Layout, frame: Frame, playhead: Playhead, guess: Guess?) {
  links = guess?.given else layout.slack_ribbon()
  width = frame.ribbon_width(links)
  end = frame.pin + Point { x: width }

  <Ribbon pin={frame.pin} width={width}/>
  if playhead.act == :guessing {
    <Grip at={end} is_untouched={guess is none}/>
  } else {
    <Label
      at={end + Point { y: 39.0 }}
      words="Your ribbon, {km(F64(links))}"
      stage={layout.stage}
      tone="of-guess"
    />
  }
}

// The flag stays on its own link of the river, and so it rides along with the pull.
view Planted(stream: Placed, guess: Guess, stage: Stage, playhead: Playhead) {
  foot = stream.at(min(guess.given, stream.shape.length()))

  if playhead.act == :settled {
    middle = stream.source.toward(stream.mouth(), 0.5)
    <Stake at={middle}/>
    <Label
      at={middle + Point { y: 62.0 }}
      words="Halfway, {km(F64(guess.actual) / 2.0)}"
      stage={stage}
      tone="of-water"
    />
    <Label
      at={foot - Point { y: 66.0 }}
      words="Your flag, {km(F64(guess.given))}"
      stage={stage}
      tone="of-guess"
    />
  }
  <Flag at={foot}/>
}
