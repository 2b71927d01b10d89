.layer { position: absolute; inset: 0; width: 100%; height: 100%; overflow: hidden; pointer-events: none }

/* The current moves at every frame, so it has a layer of its own, and the land isn't painted again. */
.board { will-change: transform }

.ruled {
  background:
    linear-gradient(90deg, transparent 9%, #d9776a66 0 calc(9% + 1px), transparent 0),
    repeating-linear-gradient(transparent 0 55px, #7fa8c955 0 56px),
    var(--paper);
}

/* The map fades a little during the pull, so that the river stands out from it. */
.mist { background: var(--paper) }
