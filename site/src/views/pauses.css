.pause { justify-items: center; gap: 0.75rem; padding-block: 1.25rem; text-align: center }
.pause h2 { font-size: 1.5rem }
.pause p { margin: 0 }
.row { justify-content: center }
.totals { font-size: 1.05rem }

.awards { display: flex; flex-wrap: wrap; gap: 0.5rem; width: 100%; margin: 0 }
.awards > div { flex: 1 1 9rem; padding: 0.6rem; border-radius: 10px; background: var(--warning-soft) }
.awards dt { display: flex; align-items: center; justify-content: center; gap: 0.35rem; color: var(--warning) }
.awards dd { margin: 0; font-size: 1.05rem; font-weight: 700 }
