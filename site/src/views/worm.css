.worm { gap: 0.5rem }
header h2 { flex: 1 0 auto }
svg { width: 100%; height: auto }
text { fill: var(--muted-foreground); font-size: 12px; text-anchor: end }
.axis { fill: none; stroke: var(--input) }
polyline { fill: none; stroke: var(--side-ink); stroke-linecap: round; stroke-linejoin: round; stroke-width: 2.5 }
circle { fill: var(--card); stroke: var(--side-ink); stroke-width: 2 }

.legend { color: var(--side-ink); font-weight: 600 }
