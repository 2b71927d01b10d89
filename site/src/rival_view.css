.rival { fill: none; stroke: var(--friend); stroke-width: 2; stroke-linejoin: round }
.rival-silk, .rival-flag { fill: var(--paper) }
.rival-silk, .trail, .rival-pick { stroke-dasharray: 6 4 }
