.scoring { display: grid; grid-template-columns: minmax(0, 1fr); gap: 0.4rem; outline: none }

.ground {
  overflow: hidden;
  border-radius: 16px;
  background: var(--card);
  box-shadow: 0 0 0 1px var(--border), 0 8px 20px -12px #0007;
}

/* There's always room for two lines, so that the keypad stays still under the scorer's thumb. */
.umpire { min-height: 3em; margin: 0; align-content: center; line-height: 1.3; text-align: center }
.umpire strong { color: var(--primary-text) }

/* The keypad stays in sight while someone reads down a long page of the scorebook. */
@media (min-width: 66rem) and (min-height: 44rem) {
  .scoring { position: sticky; top: calc(var(--masthead) + 1px) }
}
