.water {
  fill: color-mix(in oklab, var(--water) var(--wetness), var(--ink));
  stroke: color-mix(in oklab, var(--deep-water) var(--wetness), var(--ink));
  stroke-linejoin: round;
  paint-order: stroke;
}

/* The glints are uneven, so that nobody can count them to get the length. */
.current {
  fill: none;
  stroke: #fff9;
  stroke-linecap: round;
  stroke-dasharray: 7 41 3 23 11 67 4 44;
}

/* The water comes to rest after a minute, so that a page that's left open doesn't keep painting. */
@media (prefers-reduced-motion: no-preference) {
  .current { animation: flow 7s linear 9 }
}

@keyframes flow { to { stroke-dashoffset: -200 } }

.source { fill: var(--paper); stroke: var(--deep-water); stroke-width: 2 }
.holder { fill: var(--ribbon) }
.nib { fill: var(--gold); stroke: var(--ink); stroke-linejoin: round }
