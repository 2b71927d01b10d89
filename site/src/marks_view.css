.picked { fill: none; stroke: var(--silk); stroke-width: 18; stroke-linejoin: round }
.silk { fill: var(--silk); stroke: var(--ribbon); stroke-width: 2 }
.stitches { stroke: var(--ribbon); stroke-width: 1 }
.hem { stroke: var(--ribbon); stroke-width: 2; stroke-linecap: round }

.knob { fill: var(--paper); stroke: var(--ribbon); stroke-width: 3 }
.arrows { fill: none; stroke: var(--ribbon); stroke-width: 2.5; stroke-linecap: round; stroke-linejoin: round }
.pulse { fill: var(--ribbon); opacity: 0 }

@media (prefers-reduced-motion: no-preference) {
  .pulse { animation: pulse 1.8s ease-out infinite }
  .label, .grip, .ribbon { animation: appear 0.4s }
}

@keyframes pulse { from { opacity: 0.5 } to { scale: 2 } }
@keyframes appear { from { opacity: 0 } }

.label {
  font: italic 19px var(--font-heading);
  fill: var(--ink);
  stroke: var(--land);
  stroke-width: 5;
  stroke-linejoin: round;
  paint-order: stroke;
}

.centered { text-anchor: middle }
.of-water, .river-name { fill: var(--deep-water) }
.of-guess { fill: var(--ribbon) }
.of-rival { fill: var(--friend) }

.pennant { fill: var(--ribbon) }
.pole { stroke: var(--ink); stroke-width: 2.5; stroke-linecap: round }
.stake { stroke: var(--deep-water); stroke-width: 2.5; stroke-linecap: round }
