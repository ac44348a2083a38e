h3 small { color: var(--muted-foreground); font-size: 0.75rem; font-weight: 400; }
.order-list :global(svg) { display: inline; width: 1em; height: 1em; color: var(--destructive); vertical-align: -0.125em; }

.orders :global(tbody tr:last-child td:nth-child(n + 4)), .some { font-weight: 600; }

/* The columns are fixed, so that they stay put as the months play. */
@media print, (width > 48rem) {
  .orders :global(table) { table-layout: fixed; }
  .orders :global(th:nth-child(-n + 2)) { width: 23.5%; }
  .orders :global(th:nth-child(n + 4)) { width: 7rem; }
  .orders :global(tbody tr:last-child) { --row-background: var(--secondary); }
}

/* Paper is narrow, and the models need the room. */
@media print {
  .orders :global(th:nth-child(-n + 2)) { width: 18%; }
  .orders :global(th:nth-child(n + 4)) { width: 6.3rem; }
}

.takers { display: flex; flex-wrap: wrap; gap: 0.2rem; margin: 0; padding: 0; list-style: none; }
.takers li { display: flex; align-items: center; gap: 0.25rem; margin: 0; padding: 0 0.4rem; border-radius: 4px; background: var(--secondary); }
.takers .at-stake { background: color-mix(in srgb, var(--failing) 13%, var(--card)); font-weight: 600; }

/* A card gives the models a line of their own, above the two sums. */
@media screen and (max-width: 48rem) {
  .orders.tiled :global(tbody tr) { grid-template-columns: 1fr 1fr; }
  .orders.tiled :global(tbody td:nth-child(3)) { grid-column: 1 / -1; font-size: 0.85rem; }
  .orders.tiled :global(tbody td:nth-child(3)::before) { content: none; }
  .orders.tiled :global(tbody tr:last-child td:nth-child(2)) { display: none; }
}
