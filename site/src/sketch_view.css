svg { display: block; width: 100%; height: 8rem }
path { fill: none; stroke: var(--water); stroke-width: 6; stroke-linecap: round; stroke-linejoin: round }
