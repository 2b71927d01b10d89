// What the stage shows at one moment of a round.
import ./layout { Layout, Placed }
import ./motion
import ./playhead { Playhead }
import ./river { River }

pub data Frame { scale: F64, streams: List<Placed> }

// `layout` has the rivers' courses.
pub fn Frame.new(rivers: [River], layout: Layout, playhead: Playhead) -> Frame {
  if playhead.act == :guessing { return Frame { scale: layout.scale, streams: layout.lines } }
  shapes = rivers.map(river => motion.loosened(river, playhead.done(:loosening)))
  loose = Layout(shapes, layout.stage)
  Frame { scale: loose.scale, streams: loose.lines }
}
