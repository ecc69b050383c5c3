.commentary { overflow-wrap: anywhere }
h2 { color: var(--side-ink) }
.list { margin: 0.5rem 0 0 }
li { align-items: center; gap: 0.5rem; margin: 0; padding: 0.4rem 0 }
.note { min-height: 0; color: var(--muted-foreground); font-style: italic }
li > button { flex: none; min-height: 2.5rem }
.numbered { display: grid; flex: none; justify-items: center }
.place { color: var(--muted-foreground); font-size: 0.75rem; line-height: 1.2 }
.place::before { content: "#" / "" }
.corrected { display: block; color: var(--warning); font-size: 0.85rem; font-weight: 600 }
