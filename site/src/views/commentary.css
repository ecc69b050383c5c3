h2 { color: var(--side-ink) }
.list { max-height: 36rem; margin: 0.5rem 0 0; overflow-y: auto; position: relative }
li { align-items: center; margin: 0; padding: 0.4rem 0.5rem 0.4rem 0 }
.note { min-height: 0; color: var(--muted-foreground); font-style: italic }
