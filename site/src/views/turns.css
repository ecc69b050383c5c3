h2 { min-width: 0; overflow-wrap: anywhere }
.list { margin: 0.5rem 0 0 }
li { align-items: center; margin: 0; padding-inline: 0.75rem }
li.now { border-color: #0000; border-radius: 10px; background: color-mix(in oklab, var(--side) 12%, var(--card)) }
li.now + li { border-top-color: #0000 }

.order {
  display: grid;
  flex: none;
  place-content: center;
  width: 1.75rem;
  height: 1.75rem;
  border-radius: 50%;
  background: var(--accent);
  font-weight: 700;
}

.now .order { background: var(--side); color: white }
.score { font-size: 1.3rem }
.when { flex: none; min-width: 5.2rem; color: var(--muted-foreground); text-align: end }
.now .when { color: var(--side-ink); font-weight: 700 }
