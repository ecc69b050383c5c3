h2, p { overflow-wrap: anywhere }
.calls { grid-template-columns: repeat(4, minmax(0, 1fr)) }
.calls button { padding-inline: 0; font-size: 1.05rem }
.calls .long { grid-column: span 3 }
.effects { padding: 0.6rem 0.75rem; border-radius: var(--radius); background: var(--accent) }
.effects p { margin: 0 }
