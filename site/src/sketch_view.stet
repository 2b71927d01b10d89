// A small picture of a round's rivers.
import ./layout { Layout, Stage }
import ./paths
import ./river { River }

const sheet = Stage { width: 640.0, height: 460.0 }

pub view Sketch(rivers: List<River>) {
  <svg viewBox="90 60 440 370" aria-hidden="true">
    for i, line in Layout(rivers.map(river => river.course), sheet).lines key i {
      <path d={paths.through(line.points())}/>
    }
  </svg>
}
