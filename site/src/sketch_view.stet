// A small picture of a round's rivers.
import ./layout { Layout, Stage }
import ./paths
import ./point { Bounds }
import ./river { River }

const sheet = Stage { width: 640.0, height: 460.0 }

pub view Sketch(rivers: List<River>) {
  lines = Layout(rivers.map(river => river.course), sheet).lines
  bounds = Bounds.around(lines.flat_map(line => line.points()))

  <svg
    viewBox="{bounds.left - 8.0} {bounds.top - 8.0} {bounds.width() + 16.0} {bounds.height() + 16.0}"
    aria-hidden="true"
  >
    for i, line in lines key i { <path d={paths.through(line.points())}/> }
  </svg>
}
