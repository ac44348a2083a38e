header { display: flex; flex-wrap: wrap; align-items: start; justify-content: space-between; gap: 0.4rem 1rem; }
header > div { flex: 1 1 24rem; }

.rates { margin-inline: -0.5rem; border: 0; font-size: 0.85rem; }
.rates :global(tr) { --row-background: var(--card); height: auto; }
.rates :global(th) { background: var(--card); line-height: 1.15; white-space: normal; }

@media (min-width: 48rem) {
  .rates :global(table) { table-layout: fixed; }
  .rates :global(th:first-child) { width: 7rem; }
  .rates :global(th:nth-child(2)) { width: 11.5rem; }
  .rates :global(th:nth-child(3)), .rates :global(th:nth-child(5)) { width: 20%; }
  .rates :global(td), .rates :global(th) { height: 2rem; padding: 0 0.5rem; }
  .rates :global(td:nth-child(4)), .rates :global(th:nth-child(4)) { padding-left: 1.5rem; }
}

.trend { display: flex; align-items: center; gap: 0.4rem; }
.rise { flex: none; width: 3rem; text-align: right; }

/* Two lines fit in a row, so a longer answer seldom moves the sliders. */
.rates .tipping { display: block; line-height: 1.1; }

svg { width: 7rem; height: 1.85rem; overflow: visible; }
line { stroke: var(--border); }
polyline { fill: none; stroke: var(--muted-foreground); stroke-width: 1.3; stroke-linejoin: round; }
circle { fill: var(--brush); }
