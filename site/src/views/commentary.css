h2 { color: var(--side-ink) }
.list { margin: 0.5rem 0 0 }
li { align-items: center; margin: 0; padding: 0.4rem 0.5rem 0.4rem 0 }
.note { min-height: 0; color: var(--muted-foreground); font-style: italic }
