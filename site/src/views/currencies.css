header { display: flex; flex-wrap: wrap; align-items: start; justify-content: space-between; gap: 0.4rem 1rem; }
header > div { flex: 1 1 24rem; }

.rates { margin-inline: -0.5rem; border: 0; font-size: 0.85rem; }
.rates :global(tr) { --row-background: var(--card); height: auto; }
.rates :global(th) { background: var(--card); line-height: 1.15; white-space: normal; }

@media print, (width > 48rem) {
  .cards-note { display: none; }
  .rates :global(table) { table-layout: fixed; }
  .rates :global(th:first-child) { width: 7rem; }
  .rates :global(th:nth-child(2)) { width: 11.5rem; }
  .rates :global(th:nth-child(3)), .rates :global(th:nth-child(5)) { width: 20%; }
  .rates :global(td), .rates :global(th) { height: 2rem; padding: 0 0.5rem; }
  .rates :global(td:nth-child(4)), .rates :global(th:nth-child(4)) { padding-left: 1.5rem; }
}

/* Paper leaves out the sliders, which gives "First to fail" their room. */
@media print {
  .rates :global(input) { display: none; }
  .rates :global(th:nth-child(5)) { width: 4.5rem; }
}

/* A card has its rate beside its name, and short labels. The note above says what they leave out. */
@media screen and (max-width: 48rem) {
  .rates :global(tbody tr) { display: grid; grid-template-columns: 1fr auto; gap: 0.2rem 0; padding-block: 0.5rem; }
  .rates :global(tbody tr::before), .rates :global(tbody tr::after) { content: none; }
  .rates :global(tbody td) { display: grid; grid-area: auto; align-items: center; width: auto; min-height: 0; margin: 0; padding: 0; }
  .rates :global(tbody td:nth-child(n + 3)) { grid-column: 1 / -1; grid-template-columns: 5rem minmax(0, 1fr); }
  .rates :global(tbody td::before) { width: auto; margin: 0; padding: 0; }
  .rates :global(tbody td:nth-child(2)::before) { content: none; }
  .rates :global(tbody td:nth-child(3)::before) { content: "Effect"; }
  .rates :global(tbody td:nth-child(4)::before) { content: "First to fail"; }
  .rates :global(tbody td:nth-child(5)::before) { content: "What if"; }
}

.trend { display: flex; align-items: center; gap: 0.4rem; }
.rise { flex: none; width: 3rem; text-align: right; }

/* Two lines fit in a row, so a longer answer seldom moves the sliders. */
.rates .tipping { display: block; line-height: 1.1; }

svg { width: 7rem; height: 1.85rem; overflow: visible; }
line { stroke: var(--border); }
polyline { fill: none; stroke: var(--muted-foreground); stroke-width: 1.3; stroke-linejoin: round; }
circle { fill: var(--brush); }
