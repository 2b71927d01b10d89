/* site/round.css lays the panel out, and sizes its type. */
.caption { overflow-wrap: anywhere }
.caption h2 { margin: 0; line-height: 1.2 }
.caption p { margin: 0.2rem 0 0; color: var(--faint-ink) }

.nudges { display: flex; gap: 0.25rem }
.points { margin: 0; color: var(--faint-ink) }
.points strong { font: 2.5rem/1 var(--font-heading); color: var(--ribbon) }
