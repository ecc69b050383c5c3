.keypad { display: grid; grid-template-columns: repeat(3, minmax(0, 1fr)); gap: 0.5rem }

.keypad button {
  display: grid;
  place-content: center;
  gap: 0;
  height: 3.6rem;
  padding: 0;
  border: 1px solid var(--border);
  border-radius: 14px;
  background: var(--card);
  box-shadow: 0 2px 0 #0002;
  font-size: 1.6rem;
  font-weight: 700;
  line-height: 1.15;
  touch-action: manipulation;
}

.keypad button:active { box-shadow: none; translate: 0 2px }
.keypad small { color: inherit; font-size: 0.75rem; font-weight: 500 }
.keypad .boundary { border-color: #0000; background: #27683f; color: white }
.keypad .wide-key { border-color: #0000; background: var(--gold); color: #3d2c00; font-size: 1.2rem }
.keypad .out-key { border-color: #0000; background: #bb3a2a; color: white; font-size: 1.2rem }

/* One row keeps the keys in sight on a laptop's short screen. */
@media (min-width: 66rem) {
  .keypad { grid-template-columns: repeat(7, minmax(0, 1fr)) repeat(2, minmax(0, 1.9fr)); gap: 0.35rem }
  .keypad button { height: 4rem }
}

@media (hover: hover) {
  .keypad button:hover { filter: brightness(0.94) }
}

.more-keys { display: flex; flex-wrap: wrap; gap: 0.5rem; margin-top: 0.35rem }
.more-keys button { flex: auto; min-height: 2.75rem; padding-inline: 0.5rem; touch-action: manipulation }
