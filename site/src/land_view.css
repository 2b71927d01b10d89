svg { display: block; width: 100%; height: 100%; background: var(--land) }
path { stroke-linecap: round; stroke-linejoin: round }

.valley { fill: none; stroke: light-dark(#a9c07a, #4d7355); opacity: 0.2 }

/* The bed is hidden by the water until the river is lifted out of it. */
.bed { fill: none; stroke: light-dark(#a08a58, #7d8572); stroke-dasharray: 5 5 }

.peaks { fill: var(--land); stroke: light-dark(#ab966a, #66706a); stroke-width: 1.2 }
.shadows { fill: light-dark(#d3c094, #3d4645) }
.crowns { fill: light-dark(#bfcc97, #34483b); stroke: light-dark(#8b9c66, #557059) }
.stems { fill: none; stroke: light-dark(#97996b, #557059) }

.sea, .lake { fill: light-dark(#c3dfe2, #17303e); stroke: light-dark(#4f8499, #4a7d96); stroke-width: 1.5 }
.wave { fill: none; stroke: light-dark(#6ba3b5, #3f6c84) }

.compass {
  fill: var(--paper);
  stroke: light-dark(#4f8499, #5f93ab);

  circle { fill: none }
  .shaded, text { fill: light-dark(#4f8499, #5f93ab) }
  text { font: italic 15px var(--font-heading); text-anchor: middle; stroke: none }
}
