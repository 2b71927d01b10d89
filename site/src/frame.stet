// What the stage shows at one moment of a round. The rivers and the guess share one scale.
import ./layout { Layout, Placed }
import ./motion { eased }
import ./playhead { Playhead }
import ./point { Point }
import ./river { River }
import ./score { Guess }

// The map keeps its own scale while the handwriting loosens over it.
pub data Frame { scale: F64, map_scale: F64, pin: Point, streams: List<Placed> }

// `layout` has the rivers' courses.
pub fn Frame.new(rivers: [River], layout: Layout, playhead: Playhead, guess: Guess?) -> Frame {
  if not playhead.is_past(:loosening) {
    shapes = rivers.map(river => motion.loosened(river, playhead.done(:loosening)))
    loose = Layout(shapes, layout.stage)
    return Frame {
      scale: loose.scale,
      map_scale: layout.scale,
      pin: layout.stage.pin(),
      streams: loose.lines,
    }
  }

  shapes = rivers.map(river => match playhead.act {
    :pulling => motion.pulled(river, playhead.share)
    :plucking | :settled => motion.plucked(river, playhead.done(:plucking))
    else => river.course
  })

  // The map draws back only when a river is about to outgrow the stage, which keeps the suspense.
  reach = shapes.map(shape => shape.bounds().right).max() else 1.0
  scale = min(layout.scale_for_ribbon(guess?.given else 0), layout.stage.room() / max(reach, 1.0))
  lifted = eased(playhead.done(:lifting))
  streams = List.filled_by(shapes.size, i => {
    spring = layout.zoomed(layout.lines[i].source, scale)
    Placed { shape: shapes[i], source: spring.toward(layout.stage.lane(), lifted), scale }
  })

  Frame {
    scale,
    map_scale: scale,
    pin: layout.stage.pin().toward(layout.stage.lane(), lifted),
    streams,
  }
}
