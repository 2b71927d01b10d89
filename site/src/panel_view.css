/* The panel keeps its height whatever it says, so that the map doesn't shift. */
.panel {
  display: flex;
  align-items: center;
  justify-content: space-between;
  gap: 0.5rem 2rem;
  min-height: 6.5rem;
  padding: 0 1.5rem 0.5rem;
}

.caption { overflow-wrap: anywhere }
.caption h2 { margin: 0; font-size: 1.75rem; line-height: 1.2 }
.caption p { margin: 0.2rem 0 0; color: var(--faint-ink) }

.controls { display: flex; flex: none; align-items: center; gap: 1rem }
.nudges { display: flex; gap: 0.25rem }
.points { margin: 0; color: var(--faint-ink) }
.points strong { font: 2.5rem/1 var(--font-heading); color: var(--ribbon) }

@media (width < 56rem) {
  .panel { flex-direction: column; align-items: stretch; min-height: 11rem; padding: 0.25rem 1rem 0.75rem }
  .caption h2 { font-size: 1.35rem }
  .controls { flex-wrap: wrap; justify-content: space-between; gap: 0.5rem }
  .segmented { flex-wrap: wrap; max-width: 100% }
}

@media (width < 26rem) {
  .panel { padding-inline: 0.5rem }
  .controls { gap: 0.25rem }
}

@media (width < 24rem) {
  .panel { min-height: 12rem }
}

/* Buttons are larger for a finger, so here the main one may need a row to itself. */
@media (width < 23.25rem) and (pointer: coarse), (width < 20rem) {
  .panel { min-height: 13.375rem; padding-bottom: 0.5rem }
  .controls :global(.primary) { flex-grow: 1 }
}

/* A phone on its side has no height to spare. */
@media (height < 32rem) and (width >= 38rem) {
  .panel { flex-direction: row; align-items: center; gap: 1rem; min-height: 4rem; padding: 0 1rem }
  .caption h2 { font-size: 1.1rem }
  .caption p { font-size: 0.8rem; line-height: 1.25 }
}
