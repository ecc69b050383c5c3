.people { display: grid; grid-template-columns: repeat(3, minmax(0, 1fr)); border-bottom: 1px solid var(--border) }
.people > div { display: grid; align-content: start; padding: 0.4rem 0.25rem 0.4rem clamp(0.6rem, 2vw, 1.25rem); line-height: 1.3 }
.people small { color: inherit; font-size: 0.68rem; letter-spacing: 0.06em; opacity: 0.85; text-transform: uppercase }
.people strong { font-size: clamp(0.9rem, 4.3cqi, 1.25rem); line-height: 1.2; overflow-wrap: anywhere }
.people span { font-size: 0.82rem }
.striker { background: var(--side); color: white }

.turn { display: grid; gap: 0.35rem; padding: 0.5rem clamp(0.6rem, 2vw, 1.25rem) 0.65rem }
.turn p { display: flex; justify-content: space-between; gap: 0.75rem; margin: 0; font-size: 0.82rem }
.which { flex: none; color: var(--muted-foreground) }
.owed { color: var(--primary-text); font-weight: 600; overflow-wrap: anywhere; text-align: end }

.marks {
  display: grid;
  grid-template-columns: repeat(var(--across), minmax(0, 1.75rem));
  gap: 3px;
  margin: 0;
  padding: 0;
  list-style: none;
}

.marks li { margin: 0 }

.tennis-ball { fill: #dff04a; opacity: 0; stroke: #7d8a1c }
.blocked { --to: -30px 14px }
.driven { --to: -260px 44px }
.lofted { --to: -330px -190px }
.astray { --to: 170px 34px }
.into-bin { --to: 72px -8px }

.shout {
  fill: white;
  font: 700 46px var(--font-heading);
  opacity: 0;
  paint-order: stroke;
  stroke: var(--board);
  stroke-linejoin: round;
  stroke-width: 8;
  text-anchor: middle;
  transform-origin: 300px 60px;
}

@media (prefers-reduced-motion: no-preference) {
  .tennis-ball { animation: fly 0.7s ease-out }
  .shout { animation: shout 1.3s ease-out }
}

@keyframes fly {
  0%, 85% { opacity: 1 }
  to { translate: var(--to) }
}

@keyframes shout {
  from { scale: 0.5 }
  12%, 75% { opacity: 1; scale: 1 }
}
