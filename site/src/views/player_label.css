.player { display: flex; flex: 1; align-items: center; gap: 0.6rem; min-width: 0 }
.player > div { display: grid; min-width: 0; line-height: 1.3; overflow-wrap: anywhere }
.gone { filter: grayscale(1) }
.gone strong { color: var(--muted-foreground); text-decoration: line-through }
small { color: var(--muted-foreground) }
