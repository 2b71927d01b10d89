// Draws a friend's guess beside the player's. Theirs is hollow and dashed, where the player's is
// solid, so color isn't needed to tell them apart.
import ./frame { Frame }
import ./layout { Stage }
import ./marks { Lettering }
import ./marks_view { Label }
import ./pair { is_picked }
import ./paths { spot }
import ./point { Point }
import ./river { River }
import ./rows {
  caption_top, fits_between, half_rival, half_ring, lower_line, only_line, rival_row, upper_line,
}
import ./score { Kind }
import ./standings { Rival }
import ./wording

const small_type = 14.0

// `own` is the kind of the player's guess.
pub view RivalGuess(
  rival: Rival,
  own: Kind,
  rivers: List<River>,
  frame: Frame,
  stage: Stage,
  is_settled: Bool,
) {
  // A pick's words go under its own river, unless they'd cover the name of the one below.
  lowest = frame.streams[frame.streams.size - 1].source
  has_room = fits_between(own, lowest.y - frame.pin.y)
  source = if has_room and is_picked(rivers[0], rival.guess) { frame.pin } else { lowest }
  start = source + Point { y: rival_row(own) }
  width = frame.ribbon_width(rival.guess.given)
  height = 2.0 * half_rival

  match rival.guess.kind {
    :ribbon => <g class="rival" transform="translate({spot(start)})">
      <rect class="rival-silk" y="-6" width={width} height="12"/>
      <path class="ends" d="M0,{-half_rival}v{height}M{width},{-half_rival}v{height}"/>
    </g>
    :flag => <g class="rival" transform="translate({spot(start)})">
      <path class="trail" d="M0,8h{width}"/>
      <path
        class="rival-flag"
        transform="translate({width})"
        d="M0,{half_rival}v{-height}l15,5.5 -15,5.5"
      />
    </g>
    :pick => for i, stream in frame.streams key i {
      if is_settled and is_picked(rivers[i], rival.guess) {
        <rect
          class="rival rival-pick"
          x={stream.source.x - 8.0}
          y={stream.source.y - half_ring}
          width={width + 16.0}
          height={2.0 * half_ring}
          rx="8"
        />
      }
    }
  }
  if is_settled {
    <Caption
      top={start + Point { x: width, y: caption_top }}
      whose="{rival.name}'s"
      what={wording.of_rival(rivers, rival.guess)}
      stage={stage}
    />
  }
}

// A long name gets a line to itself, so that the words stay large enough to read.
view Caption(top: Point, whose: Str, what: Str, stage: Stage) {
  words = "{whose} {what}"

  if Lettering(top, words, stage).size >= small_type {
    <Label at={top + Point { y: only_line }} words={words} stage={stage} tone="of-rival"/>
  } else {
    <Label
      at={top + Point { y: upper_line }}
      words={whose}
      stage={stage}
      tone="of-rival"
      largest={small_type}
    />
    <Label
      at={top + Point { y: lower_line }}
      words={what}
      stage={stage}
      tone="of-rival"
      largest={small_type}
    />
  }
}
