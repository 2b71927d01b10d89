.desk { display: grid; grid-template-columns: minmax(0, 1fr) 18rem; gap: 1.5rem; align-items: start }

@media (width < 56rem) {
  .desk { grid-template-columns: minmax(0, 1fr) }
}

.pad {
  display: block;
  overflow: visible;
  width: 100%;
  border-radius: 4px;
  background: repeating-linear-gradient(transparent 0 47px, #7fa8c955 0 48px), light-dark(#fffdf6, #1d242a);
  box-shadow: 0 0 0 1px var(--rule), 0 3px 12px #0001;
  cursor: crosshair;
  touch-action: none;
  user-select: none;
}

.line { fill: none; stroke: var(--ink); stroke-width: 3; stroke-linecap: round; stroke-linejoin: round }
.source { fill: var(--paper); stroke: var(--deep-water); stroke-width: 2 }

/* The earlier reach has a band along it and the later has stripes, so both show where they coincide. */
.reach { fill: none; stroke-linejoin: bevel }
.earlier { stroke: var(--gold); stroke-width: 12; stroke-linecap: round }
.later { stroke: var(--ribbon); stroke-width: 20; stroke-dasharray: 2.5 3.5 }

.diamond { fill: none; stroke: var(--ribbon); stroke-width: 3; stroke-linejoin: round }
.ring { fill: none; stroke: var(--ribbon); stroke-width: 1.5; stroke-dasharray: 4 3 }
text { font: italic 26px var(--font-heading); fill: var(--faint-ink); text-anchor: middle }

.ink { display: grid; grid-template-columns: minmax(0, 1fr) auto auto; gap: 0.5rem; align-items: center }
progress { width: 100% }
