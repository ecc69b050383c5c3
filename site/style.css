@import "stet/look";

@palette { color: #27683f; gray: warm }

/* What several views share is here. The rest is in a sheet beside each view. */
:root {
  --radius: 10px;
  --font-heading: "Iowan Old Style", "Palatino Linotype", Georgia, "DejaVu Serif", serif;
  --paper: light-dark(#f7f2e4, #141814);
  --board: #18291f;
  --chalk: #fff8e6;
  --gold: #f5c95c;
  --masthead: clamp(3rem, 8vw, 4.25rem);
}

html, body { background: var(--paper) }
h2 { font-family: var(--font-heading) }

/* --side is for fills under white text, and --side-ink is for text and lines on a card. */
.side-red { --side: #bb3a2a; --side-ink: light-dark(#b03424, #ff9482) }
.side-blue { --side: #2563b0; --side-ink: light-dark(#2563b0, #8dbcf7) }
.side-both { --side: #7a48a8; --side-ink: light-dark(#7a48a8, #c9a4ee) }

.page {
  max-width: 72rem;
  margin: 0 auto;
  padding: 0 clamp(0.625rem, 3vw, 1.5rem) 2rem;
}

.masthead {
  display: flex;
  align-items: center;
  gap: 0.6rem;
  min-height: var(--masthead);

  h1 { margin: 0 auto 0 0; font-size: clamp(1.05rem, 3.5vw, 1.4rem); line-height: 1.15 }
}

/* Undo is in the masthead, which stays put during a game, so that no key can come under it. */
.pinned {
  position: sticky;
  z-index: 2;
  top: 0;
  margin: 0 -0.5rem 1px;
  padding-inline: 0.5rem;
  background: var(--paper);
}

html:has(.pinned) { scroll-padding-top: var(--masthead) }
.undo { flex: none; min-height: 2.5rem; touch-action: manipulation }

/* On a tall screen, a scrollbar that came and went would move Undo sideways. */
@media (min-width: 56rem) {
  html:has(.pinned) { scrollbar-gutter: stable }
}

.halves {
  display: grid;
  grid-template-columns: minmax(0, 1fr);
  gap: 1.25rem;
  align-items: start;

  @media (min-width: 56rem) { grid-template-columns: minmax(0, 6fr) minmax(0, 5fr) }
}

.panel {
  --background: var(--card);
  display: grid;
  grid-template-columns: minmax(0, 1fr);
  align-content: start;
  gap: 1rem;
  padding: clamp(0.75rem, 3vw, 1.25rem);
  border: 1px solid var(--border);
  border-radius: 16px;
  background: var(--card);

  h2 { margin: 0; font-size: 1.1rem }
}

.sections { display: grid; grid-template-columns: minmax(0, 1fr); gap: 1.5rem }
.fields { display: grid; grid-template-columns: repeat(2, minmax(0, 1fr)); gap: 0.9rem; align-items: start }

/* A dialog of choices hangs from the top, so that they stay still under the thumb as it grows. */
dialog.chooser {
  max-height: calc(100dvh - 2rem);
  margin-top: 1rem;

  .choices { display: grid; gap: 0.4rem }
  .choices button { min-height: 2.75rem; font-weight: 700; touch-action: manipulation }
  .choices [aria-pressed="true"] { border-color: #0000; background: var(--primary); color: var(--primary-foreground) }
  .why { font-size: 0.85rem }
}

/* The look cuts a list's long lines short, but a name or an allowance has to be read in full. */
.list :is(div, small) { white-space: normal }
