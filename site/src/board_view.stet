// Draws one frame of a round: the paper, the map, the rivers and the guess. rows.stet says where
// the verdict's labels go.
import ./banks { clearance_of }
import ./frame { Frame }
import ./land_view { Land }
import ./layout { Layout, Placed, Stage }
import ./marks { Flagpole, Lettering }
import ./marks_view { Flag, Grip, Label, Picked, Ribbon, Stake }
import ./motion { eased }
import ./pair { is_picked }
import ./playhead { Playhead }
import ./point { Point }
import ./rival_view { RivalGuess }
import ./river { River }
import ./rows { Rows, flag_label_row, rows_for, stake_foot }
import ./score { Guess, Kind }
import ./standings { Rival }
import ./stream_view { Stream }
import ./wording { km }

pub view Board(
  rivers: List<River>,
  layout: Layout,
  playhead: Playhead,
  tool: Kind,
  guess: Guess?,
  rival: Rival?,
) {
  live frame = Frame(rivers, layout, playhead, guess, rival: rival?.guess)

  // The rivers of a pair are drawn alike, so both are as narrow as the curlier needs.
  live clearance =
    rivers.map(river => clearance_of(river.course)).min() else panic("a round has a river")

  stage = layout.stage
  loosened = playhead.done(:loosening)
  rows = rows_for(tool, rival is not none)

  // The flag stays on its own link of the river, and so it rides along with the pull.
  pole = if tool == :flag and playhead.is_past(:loosening) and guess is some(flag) {
    foot = @frame.streams[0].at(min(flag.given, rivers[0].length()))
    rows.pole(foot, stage, playhead.done(:lifting))
  } else {
    none
  }

  <div class="layer ruled"></div>
  <div class="layer" style.opacity="{eased(loosened * 2.0 - 1.0)}">
    <Land layout={layout} scale={@frame.map_scale} clearance={@clearance}/>
  </div>
  <div class="layer mist" style.opacity="{0.4 * playhead.done(:lifting)}"></div>
  <svg class="layer board" viewBox="0 0 {stage.width} {stage.height}" aria-hidden="true">
    if tool == :flag and playhead.is_past(:lifting) and guess is some(flag) {
      <Ribbon pin={@frame.pin} width={@frame.ribbon_width(flag.given)}/>
    } else if tool == :ribbon and playhead.is_past(:loosening) {
      <Stretched layout={layout} frame={@frame} playhead={playhead} guess={guess} rows={rows}/>
    }
    if playhead.is_past(:lifting) and rival is some(friend) {
      <RivalGuess
        rival={friend}
        own={tool}
        rivers={rivers}
        frame={@frame}
        stage={stage}
        is_settled={playhead.act == :settled}
      />
    }
    for i, stream in @frame.streams key i {
      if playhead.is_past(:loosening) and is_picked(rivers[i], guess) { <Picked stream={stream}/> }
      <Stream
        index={i}
        stream={stream}
        clearance={@clearance}
        written={min(playhead.done(:writing) * 1.15, 1.0)}
        wetness={eased(loosened)}
      />
      if playhead.act == :guessing {
        <NameOnMap river={rivers[i]} stream={stream} stage={stage} pole={pole}/>
      } else if playhead.act == :settled {
        <NameAtMouth
          river={rivers[i]}
          stream={stream}
          stage={stage}
          pole={pole}
          guess={guess}
          rows={rows}
        />
      }
    }
    if pole is some(planted) and guess is some(flag) {
      <Planted
        stream={@frame.streams[0]}
        pole={planted}
        guess={flag}
        stage={stage}
        playhead={playhead}
        rows={rows}
      />
    } else if playhead.act == :guessing and tool == :flag {
      <Label
        at={Point { x: layout.center.x, y: stage.pin().y }}
        words="Press the river to plant the flag"
        stage={stage}
      />
    }
  </svg>
}

// The name is over the river's course, or under it to make way for a flag.
view NameOnMap(river: River, stream: Placed, stage: Stage, pole: Flagpole?) {
  bounds = stream.bounds()
  y = if pole is none { bounds.top - 16.0 } else { bounds.bottom + 28.0 }

  <Label
    at={Point { x: bounds.center().x, y }}
    words="The {river.name}"
    stage={stage}
    tone="river-name"
  />
}

view NameAtMouth(
  river: River,
  stream: Placed,
  stage: Stage,
  pole: Flagpole?,
  guess: Guess?,
  rows: Rows,
) {
  note = if rows.tells_own_pick and is_picked(river, guess) { " · your pick" } else { "" }
  words = "{river.name}, {km(F64(river.length()))}{note}"
  y = rows.name_row(Lettering(stream.mouth(), words, stage), pole)

  <Label at={stream.mouth() + Point { y }} words={words} stage={stage} tone="river-name"/>
}

view Stretched(layout: Layout, frame: Frame, playhead: Playhead, guess: Guess?, rows: Rows) {
  links = guess?.given else layout.slack_ribbon()
  width = frame.ribbon_width(links)
  end = frame.pin + Point { x: width }

  <Ribbon pin={frame.pin} width={width}/>
  if playhead.act == :guessing {
    <Grip at={end} is_untouched={guess is none}/>
  } else {
    <Label
      at={end + Point { y: rows.measure }}
      words="Your ribbon, {km(F64(links))}"
      stage={layout.stage}
      tone="of-guess"
    />
  }
}

view Planted(
  stream: Placed,
  pole: Flagpole,
  guess: Guess,
  stage: Stage,
  playhead: Playhead,
  rows: Rows,
) {
  if playhead.act == :settled {
    middle = stream.source.toward(stream.mouth(), 0.5)
    words = "Halfway, {km(F64(guess.actual) / 2.0)}"
    below = Lettering(middle + Point { y: rows.measure }, words, stage).at
    <Stake at={middle} depth={stake_foot(below.y) - middle.y}/>
    <Label at={below} words={words} stage={stage} tone="of-water"/>
    <Label
      at={pole.foot + Point { y: flag_label_row(pole) }}
      words="Your flag, {km(F64(guess.given))}"
      stage={stage}
      tone="of-guess"
    />
  }
  <Flag pole={pole}/>
}
