fieldset { min-width: 0; margin: 0.9rem 0 0; padding: 0; border: 0 }
.names { display: grid; grid-template-columns: repeat(2, minmax(0, 1fr)); gap: 0.4rem }

.names button {
  height: auto;
  min-height: 2.75rem;
  padding: 0.25rem 0.5rem;
  font-weight: 700;
  white-space: normal;
  overflow-wrap: anywhere;
  touch-action: manipulation;
}

.names [aria-pressed="true"] { border-color: #0000; background: var(--primary); color: var(--primary-foreground) }
.effect { margin: 0.6rem 0 0; font-weight: 700 }
.why { margin: 0.6rem 0 0; font-size: 0.85rem; overflow-wrap: anywhere }

/* It hangs from the top, so that the names stay still under the thumb when a reason appears. */
:global(dialog.batters) { max-height: calc(100dvh - 2rem); margin-top: 1rem }
