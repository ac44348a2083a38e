.offers { margin-inline: -0.5rem; border: 0; font-size: 0.85rem; }
.offers :global(tr) { --row-background: transparent; height: auto; }
.offers :global(th) { background: none; line-height: 1.15; white-space: normal; }

/* The columns are fixed, so that a tick doesn't move them. */
@media print, (width > 48rem) {
  .offers :global(table) { table-layout: fixed; }
  .offers :global(th:nth-child(3)) { width: 5rem; }
  .offers :global(th:nth-child(n + 4)) { width: 15%; }
  .offers :global(td), .offers :global(th) { height: 1.9rem; padding: 0.1rem 0.5rem; }
}

@media screen and (max-width: 48rem) {
  .offers.tiled :global(tbody tr) { grid-template-columns: 3fr 5fr 6fr; }
}

label { display: flex; align-items: center; gap: 0.5rem; font-size: inherit; font-weight: 400; }
label input { flex: none; margin: 0; }

/* The words go before the figure, so that a column's digits still line up. */
.outcome { display: flex; flex-flow: row-reverse wrap; align-items: baseline; gap: 0 0.4rem; }
.outcome small { color: var(--muted-foreground); font-size: 0.75rem; }

@media screen and (max-width: 48rem) {
  .outcome { flex-direction: column; }
}
