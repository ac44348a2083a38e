.title { display: flex; align-items: center; justify-content: space-between; gap: 1rem; height: 1.35rem; }
.title > :global(:last-child) { translate: 0 -4px; }
.title :global(input) { width: 10rem; min-height: 0; height: 1.6rem; font-size: 0.85rem; }

/* The table takes the height that its neighbors leave it, and scrolls. */
.scroller { flex: 1 1 0; min-height: 24rem; margin-inline: -0.5rem; overflow: auto; border: 0; font-size: 0.85rem; }
.scroller :global(tr) { --row-background: var(--card); position: relative; height: 1.65rem; }
.scroller :global(td), .scroller :global(th) { height: auto; padding: 0 0.5rem; }
.scroller :global(td) { border: 0; }
.scroller :global(th) { background: var(--card); }
.scroller :global(tbody tr:hover) { --row-background: var(--secondary); }
.scroller :global(td:nth-child(2)) { width: 100%; }
.scroller :global(tbody tr:has([aria-pressed="true"])) { --row-background: var(--brush-soft); }

.supplier { display: flex; align-items: center; gap: 0.45rem; }
.supplier input { position: relative; z-index: 1; margin: 0; }
.label { min-height: 0; font-size: inherit; white-space: nowrap; }
.label[aria-pressed="true"] { font-weight: 600; }

/* The name's button covers its whole row, so a click on the bar counts too. */
.label::after { content: ""; position: absolute; inset: 0; }

.spend { display: grid; grid-template-columns: 1fr 3.5rem; align-items: center; min-width: 6rem; }
.total, .stake { color: var(--muted-foreground); }
.some { color: var(--foreground); font-weight: 600; }
.lapsed { color: var(--undeclared); font-weight: 600; }

.together {
  display: flex;
  justify-content: space-between;
  gap: 1rem;
  margin: -0.6rem 0 0;
  padding: 0.6rem 0.5rem 0;
  border-top: 1px solid var(--border);
  font-size: 0.85rem;
}

/* A phone has room for the bar or its figure, but not for both. */
@media (max-width: 28rem) {
  .spend { grid-template-columns: 1fr; min-width: 0; }
  .total { display: none; }
  .scroller :global(td), .scroller :global(th) { padding-inline: 0.3rem; }
}
