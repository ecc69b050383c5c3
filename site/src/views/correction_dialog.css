h2, p { overflow-wrap: anywhere }
.calls { display: grid; grid-template-columns: repeat(4, minmax(0, 1fr)); gap: 0.4rem }
.calls button { min-height: 2.75rem; padding-inline: 0; font-size: 1.05rem; font-weight: 700; touch-action: manipulation }
.calls .long { grid-column: span 3 }
.calls [aria-pressed="true"] { border-color: #0000; background: var(--primary); color: var(--primary-foreground) }
.why { font-size: 0.85rem }
.effects { padding: 0.6rem 0.75rem; border-radius: var(--radius); background: var(--accent) }
.effects p { margin: 0 }

/* It hangs from the top, so that the calls stay still under the thumb as the effects grow. */
:global(dialog.correction) { max-height: calc(100dvh - 2rem); margin-top: 1rem }
