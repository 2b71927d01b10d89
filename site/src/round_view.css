.stage { position: relative; touch-action: none; user-select: none; outline: none }
.stage.is-open { cursor: pointer }
.stage:focus-visible :global(.knob) { stroke-width: 5 }

/* This is in the strip under the ribbon, where no river goes. */
.keys {
  position: absolute;
  inset: auto auto 0 0;
  margin: 0;
  padding: 0.15rem 0.5rem;
  border-start-end-radius: 4px;
  background: var(--land);
  color: var(--faint-ink);
  font-size: 0.75rem;
  line-height: 1.25;
  pointer-events: none;
}

/* Only large type makes a phone this narrow. The keys then take two lines, and go under the map. */
@media (width < 20rem) {
  .stage { height: max(12rem, 100dvh - 24rem) }
  .stage.has-keys { margin-bottom: 2.25rem }
  .keys { inset: 100% 0 auto; border-radius: 0; background: none }
}
