.scoreboard {
  container-type: inline-size;
  padding: 0.6rem clamp(0.75rem, 3vw, 1.25rem) 0.8rem;
  border-top: 5px solid var(--side);
  background: repeating-linear-gradient(#0000 0 27px, #0003 27px 28px), var(--board);
  color: var(--chalk);
}

header { display: flex; align-items: baseline; justify-content: space-between; gap: 0.75rem }
h2 { overflow: hidden; margin: 0; font-size: 1.1rem; text-overflow: ellipsis; white-space: nowrap }
.situation { margin: 0; color: var(--gold); font-weight: 600; text-align: end }

dl { display: flex; align-items: end; gap: 3.5cqi; margin: 0.3rem 0 0 }

dt {
  margin-bottom: 0.15rem;
  color: #b7c9bb;
  font-size: 0.68rem;
  letter-spacing: 0.06em;
  text-transform: uppercase;
  white-space: nowrap;
}

dd { margin: 0; font-size: clamp(1.4rem, 7cqi, 2.2rem); font-weight: 700; line-height: 1.2; white-space: nowrap }
.total { margin-inline-end: auto }
.total dd { font-size: clamp(2.2rem, 12cqi, 3.6rem) }
.target dd { color: var(--gold) }

.plate {
  display: inline-block;
  width: 0.8em;
  margin-inline-end: 2px;
  border-radius: 4px;
  background: linear-gradient(#101311, #050605);
  box-shadow: inset 0 0 0 1px #fff2, 0 2px 2px #0006;
  text-align: center;
  transform-origin: top;
}

@media (prefers-reduced-motion: no-preference) {
  .plate { animation: hang 0.25s ease-out }
}

@keyframes hang {
  from { transform: perspective(8em) rotateX(75deg) }
}
