.stage { position: relative; overflow: hidden; touch-action: none; user-select: none; outline: none }
.stage.is-open { cursor: pointer }
.stage:focus-visible :global(.knob) { stroke-width: 5 }
