.cartouche { flex-wrap: wrap; row-gap: 0.1rem; overflow-wrap: anywhere }
strong, .totals { color: var(--ink) }
strong { overflow: hidden; text-overflow: ellipsis; white-space: nowrap }
.notice { flex-basis: 100%; color: var(--ribbon) }
