// What the stage shows at one moment of a round. The rivers and the guess share one scale.
import ./layout { Layout, Placed, Stage }
import ./line { Length, Line, lies_straight }
import ./motion { eased }
import ./playhead { Playhead }
import ./point { Bounds, Point }
import ./river { River }
import ./rows { rival_depth }
import ./score { Guess }

// The map keeps its own scale while the handwriting loosens over it.
pub type Frame {
  pub readonly scale: F64,
  pub readonly map_scale: F64,
  pub readonly pin: Point,
  pub readonly streams: List<Placed>,
}
  claim every stream in @streams { identical(stream.scale, @scale) }

// How many pixels wide a ribbon of this length is.
pub fn Frame.ribbon_width(self, links: Length) -> F64 {
  claim every stream in @streams { identical(result, F64(links) * stream.scale) }

  F64(links) * @scale
}

// `layout` has the rivers' courses. `rival` is a friend's guess, which the pull makes room for.
pub fn Frame.new(
  rivers: [River],
  layout: Layout,
  playhead: Playhead,
  guess: Guess?,
  rival: Guess? = none,
) -> Frame {
  claim result.streams.size == rivers.size
  claim every i, river in rivers { result.streams[i].shape.length() == river.length() }

  // The player guesses at the river's own course, and is given the verdict on a straight line.
  claim if playhead.act == :guessing {
    every i, river in rivers { identical(result.streams[i].shape, river.course) }
  }

  claim if playhead.act == :settled {
    every stream in result.streams { lies_straight(stream.shape.points) }
  }

  shapes = rivers.map(river => shape_of(river, playhead))
  if not playhead.is_past(:loosening) {
    loose = Layout(shapes, layout.stage)
    return Frame {
      scale: loose.scale,
      map_scale: layout.scale,
      pin: layout.stage.pin(),
      streams: loose.lines,
    }
  }

  lifted = eased(playhead.done(:lifting))
  beside = if playhead.is_past(:guessing) { rival } else { none }
  scale = with_room_for(beside, scale_for(shapes, layout, guess, lifted), layout.stage, lifted)
  lanes = List.filled_by(shapes.size, i => {
    var lane = layout.stage.lane(shapes.size - 1 - i)
    if beside is not none and guess is some(own) {
      lane.y = min(lane.y, layout.stage.height - rival_depth(own.kind))
    }

    kept_in_view(lane, shapes[i].bounds(), scale, layout.stage)
  })

  streams = List.filled_by(shapes.size, i => {
    spring = layout.zoomed(layout.lines[i].source, scale)
    Placed { shape: shapes[i], source: spring.toward(lanes[i], lifted), scale }
  })

  Frame { scale, map_scale: scale, pin: layout.stage.pin().toward(lanes[0], lifted), streams }
}

// Until the river is lifted, a friend's guess changes nothing that's drawn, not even the scale.
pub proof fn hides_rival(
  rivers: [River],
  layout: Layout,
  playhead: Playhead,
  draft: Guess?,
  rival: Guess,
) {
  require playhead.act is :writing | :loosening | :guessing
  claim if Frame(rivers, layout, playhead, draft) returns alone {
    identical(Frame(rivers, layout, playhead, draft, rival: rival), alone)
  }
}

fn shape_of(river: River, playhead: Playhead) -> Line {
  claim result.length() == river.length()

  match playhead.act {
    :writing | :loosening => motion.loosened(river, playhead.done(:loosening))
    :guessing | :lifting => river.course
    :pulling => motion.pulled(river, playhead.share)
    :plucking | :settled => motion.plucked(river, playhead.done(:plucking))
  }
}

fn scale_for(shapes: [Line], layout: Layout, guess: Guess?, lifted: F64) -> F64 {
  room = layout.stage.room()
  if guess is some(ribbon) and ribbon.kind == :ribbon {
    // The map draws back only when the river is about to outgrow it, which keeps the suspense.
    return min(layout.scale_for_ribbon(ribbon.given), room / max(shapes[0].span(), 1.0))
  }

  longest = shapes.map(shape => shape.length()).max() else 1
  layout.scale + (min(layout.scale, room / F64(longest)) - layout.scale) * lifted
}

// The map draws back for a friend's long ribbon as the river is lifted.
fn with_room_for(rival: Guess?, scale: F64, stage: Stage, lifted: F64) -> F64 {
  guess = rival else return scale
  scale + (min(scale, stage.room() / F64(guess.given)) - scale) * lifted
}

// A river may reach west of its source, or far to the north or south. Its lane then gives way,
// until those bends have been drawn out.
fn kept_in_view(lane: Point, bounds: Bounds, scale: F64, stage: Stage) -> Point {
  margin = 10.0
  Point {
    x: max(lane.x, margin - bounds.left * scale),
    y: max(min(lane.y, stage.height - margin - bounds.bottom * scale), margin - bounds.top * scale),
  }
}
