.scoring { container-type: inline-size; display: grid; grid-template-columns: minmax(0, 1fr); gap: 0.4rem; outline: none }
.outlook { display: flex; flex-direction: column; gap: 0.4rem }

.ground {
  overflow: hidden;
  border-radius: 16px;
  background: var(--card);
  box-shadow: 0 0 0 1px var(--border), 0 8px 20px -12px #0007;
}

.umpire { min-height: 3em; margin: 0; align-content: center; line-height: 1.3; text-align: center; overflow-wrap: anywhere }
.umpire strong { color: var(--primary-text) }

/* All that's above the keypad has one height, so that the keys stay still under the scorer's thumb.
   Words that wrap take their room from the picture. If that runs out, the umpire's line scrolls. */
.in-play { height: calc(40cqi + 18.5rem); overflow-anchor: none }
.in-play .ground { display: flex; flex: 1 1 auto; flex-direction: column; overflow-y: auto }
.in-play :global(.scenery) { flex-grow: 1; height: 0 }
.in-play .umpire { flex: 0 100000 auto; overflow-y: auto }

/* The keypad stays in sight while someone reads down a long page of the scorebook. */
@media (min-width: 66rem) and (min-height: 44rem) {
  .scoring { position: sticky; top: calc(var(--masthead) + 1px) }
}
