.mark {
  display: grid;
  flex: none;
  place-content: center;
  width: 1.75rem;
  max-width: 100%;
  height: 1.75rem;
  border-radius: 0.5rem;
  font-size: 0.85rem;
  font-weight: 700;
}

.hit { background: var(--accent) }
.boundary { background: #27683f; color: white }
.extra { background: var(--gold); color: #3d2c00; font-size: 0.68rem }
.out { background: #bb3a2a; color: white }
.free { background: #7a48a8; color: white }
.to-come { border: 1px dashed var(--input) }
