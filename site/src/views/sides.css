header > div { flex: 1 1 18rem }
p { margin: 0 }

.teams { display: grid; grid-template-columns: minmax(0, 1fr); gap: 1rem }

@media (min-width: 44rem) {
  .teams { grid-template-columns: repeat(2, minmax(0, 1fr)) }
}

@media (max-width: 30rem) {
  .member :global(.avatar) { display: none }
}

.team {
  display: grid;
  grid-template: auto 1fr / minmax(0, 1fr);
  gap: 0.6rem;
  padding: 0.75rem;
  border-radius: 12px;
  background: color-mix(in oklab, var(--side) 10%, var(--card));
}

.team.side-both { grid-column: 1 / -1 }
.team p strong { margin-inline-end: 0.4rem; color: var(--side-ink) }
.heading { display: flex; align-items: center; gap: 0.9rem }
.heading label { flex: none }
.team-name { flex: 1; min-width: 0; color: var(--side-ink); font: 700 1.1rem var(--font-heading) }
.member { display: flex; flex: 1; align-items: center; min-width: 0; min-height: 2.5rem }
