svg { display: block; width: 100%; max-height: 7.5rem }
path { fill: none; stroke: var(--water); stroke-width: 8; stroke-linecap: round; stroke-linejoin: round }
