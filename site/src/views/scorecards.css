.scorecard { display: grid; grid-template-columns: minmax(0, 1fr); gap: 0.6rem }
h2 { color: var(--side-ink) }

.sum {
  margin: 0;
  padding: 0.5rem 0.75rem;
  border-radius: 10px;
  background: color-mix(in oklab, var(--side) 12%, var(--card));
  text-align: end;
}

.sum strong { font-size: 1.3rem }

.scorecard :global(:is(th, td)) { padding-inline: 0.35rem; background: var(--card) }
.scorecard :global(:is(th, td):first-child) { width: 34%; overflow-wrap: anywhere; white-space: normal }
