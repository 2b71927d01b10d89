h2, hgroup p, .alert, .who { overflow-wrap: anywhere }
.own { font-weight: 600 }
:global(tr):has(.own) { --row-background: var(--land) }
.total { font: 1.4rem var(--font-heading); color: var(--ribbon) }

.by-round { display: grid; grid-template-columns: repeat(auto-fill, 2.2rem); gap: 0.25rem 0; margin: 0; padding: 0; list-style: none }
.by-round li { display: grid; justify-items: center; margin: 0; line-height: 1.2; white-space: nowrap }
.by-round small { color: var(--faint-ink); font-size: 0.7rem }
