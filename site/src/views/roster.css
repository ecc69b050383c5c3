h2 { color: var(--side-ink) }
.list { margin: 0.25rem 0 0 }
li { align-items: center; gap: 0.4rem; padding-block: 0.5rem }
li > button:last-child { min-width: 4.75rem }
