figure { margin: 0 }
figcaption { font: italic 1.1rem var(--font-heading); color: var(--ink) }
svg { display: block; width: 100% }
text { font-size: 14px; fill: var(--faint-ink) }

.river { fill: none; stroke: var(--water); stroke-width: 4; stroke-linejoin: round }
.band { font: italic 17px var(--font-heading); fill: var(--ink) }
.grid { stroke: var(--rule) }
.truth { stroke: var(--water); stroke-width: 3 }
.dot { fill: var(--ribbon); fill-opacity: 0.7; stroke: var(--paper) }
.typical { stroke: var(--ink); stroke-width: 2; stroke-dasharray: 6 4 }
