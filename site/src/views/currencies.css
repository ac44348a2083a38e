header { display: flex; flex-wrap: wrap; align-items: start; justify-content: space-between; gap: 0.4rem 1rem; }
header > div { flex: 1 1 24rem; }

.trend { display: flex; align-items: center; gap: 0.4rem; }
.rise { flex: none; width: 3rem; text-align: right; }

/* Two lines fit in a row, so a longer answer seldom moves the sliders. */
.rates .tipping { display: block; line-height: 1.1; }

svg { width: 7rem; height: 1.85rem; overflow: visible; }
line { stroke: var(--border); }
polyline { fill: none; stroke: var(--muted-foreground); stroke-width: 1.3; stroke-linejoin: round; }
circle { fill: var(--brush); }
