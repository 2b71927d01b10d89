// What the stage shows at one moment of a round. The rivers and the guess share one scale.
import ./layout { Layout, Placed }
import ./motion { eased }
import ./playhead { Playhead }
import ./point { Point }
import ./river { River }
import ./score { Guess }

// The map keeps its own scale while the handwriting loosens over it.
pub data Frame { scale: F64, map_scale: F64, pin: Point, streams: List<Placed> }

// `layout` has the rivers' courses.
pub fn Frame.new(rivers: [River], layout: Layout, playhead: Playhead, guess: Guess?) -> Frame {
  if not playhead.is_past(:loosening) {
    shapes = rivers.map(river => motion.loosened(river, playhead.done(:loosening)))
    loose = Layout(shapes, layout.stage)
    return Frame {
      scale: loose.scale,
      map_scale: layout.scale,
      pin: layout.stage.pin(),
      streams: loose.lines,
    }
  }

  shapes = rivers.map(river => match playhead.act {
    :pulling => motion.pulled(river, playhead.share)
    :plucking | :settled => motion.plucked(river, playhead.done(:plucking))
    else => river.course
  })

  lifted = eased(playhead.done(:lifting))
  scale = if guess is some(ribbon) and ribbon.kind == :ribbon {
    // The map draws back only when the river is about to outgrow it, which keeps the suspense.
    min(
      layout.scale_for_ribbon(ribbon.given),
      layout.stage.room() / max(shapes[0].bounds().right, 1.0),
    )
  } else {
    longest = rivers.map(river => river.length()).max() else 1
    layout.scale + (min(layout.scale, layout.stage.room() / F64(longest)) - layout.scale) * lifted
  }

  streams = List.filled_by(shapes.size, i => {
    spring = layout.zoomed(layout.lines[i].source, scale)
    lane = layout.stage.lane(shapes.size - 1 - i)
    Placed { shape: shapes[i], source: spring.toward(lane, lifted), scale }
  })

  Frame {
    scale,
    map_scale: scale,
    pin: layout.stage.pin().toward(layout.stage.lane(0), lifted),
    streams,
  }
}
