.welcome {
  display: flex;
  flex-direction: column-reverse;
  overflow: hidden;
  border-radius: 16px;
  background: var(--board);
  color: var(--chalk);
}

.welcome > div { display: grid; align-content: center; justify-items: start; gap: 0.8rem; padding: clamp(1rem, 3vw, 1.75rem) }
.welcome h2 { margin: 0; font-size: clamp(1.25rem, 2.2vw, 1.6rem) }
.welcome p { margin: 0; color: #d3dfd4; font-size: 1rem }

@media (min-width: 56rem) {
  .welcome { display: grid; grid-template-columns: minmax(0, 2fr) minmax(0, 3fr) }
  .welcome :global(.scenery) { height: 100% }
}

.start { height: 3rem; padding-inline: 1.5rem; font-size: 1.05rem; font-weight: 700 }
.welcome .start { background: var(--gold); color: #2b2000 }

.halves { align-items: stretch }
.plan h3 { margin: 0 0 0.4rem; color: var(--side-ink); font-size: 1rem; overflow-wrap: anywhere }
.plan ol { margin: 0; padding-inline-start: 1.4rem }
