.sending { max-width: 36rem }
.send { gap: 0.25em; min-height: 2.75rem; padding-inline: clamp(0.5rem, 8vw - 1rem, 1.25rem) }
h2 { font-size: 1.5rem }
