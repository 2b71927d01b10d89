.player { max-width: 11rem; margin-inline-start: auto }
.player span { overflow: hidden; text-overflow: ellipsis }

ul { display: grid; gap: 0.35rem; margin: 1rem 0; padding: 0; list-style: none; outline: none }
li { display: flex; gap: 0.35rem; margin: 0 }

.choice { flex: 1; justify-content: start; min-width: 0 }
.choice[aria-pressed="true"] { background: var(--land); box-shadow: inset 3px 0 var(--ribbon) }
h2 { font-size: 1.5rem }
