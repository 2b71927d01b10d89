/* site/round.css sizes the stage, and places the line about the keys. */
.stage { position: relative; touch-action: none; user-select: none; outline: none }
.stage.is-open { cursor: pointer }
.stage:focus-visible :global(.knob) { stroke-width: 5 }

.keys {
  margin: 0;
  padding: 0.15rem 0.5rem;
  border-start-end-radius: 4px;
  background: var(--land);
  color: var(--faint-ink);
  font-size: 0.75rem;
  line-height: 1.25;
  pointer-events: none;
}
