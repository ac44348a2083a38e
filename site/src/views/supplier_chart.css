.title { display: flex; align-items: center; justify-content: space-between; gap: 1rem; height: 1.35rem; }
.title > :global(:last-child) { translate: 0 -4px; }
.title :global(input) { width: 10rem; min-height: 0; height: 1.6rem; font-size: 0.85rem; }

/* The table takes the height that its neighbors leave it, and scrolls. Paper has every row. */
@media screen {
  .scroller { flex: 1 1 0; min-height: 24rem; overflow: auto; }
}

.scroller { margin-inline: -0.85rem; border: 0; font-size: 0.85rem; }
.scroller :global(tr) { --row-background: var(--card); position: relative; height: 1.65rem; }
.scroller :global(td), .scroller :global(th) { height: auto; padding: 0 0.25rem; }
.scroller :global(td) { border: 0; }
.scroller :global(th) { overflow: visible; background: var(--card); vertical-align: bottom; }
.scroller :global(tbody tr:hover) { --row-background: var(--secondary); }
.scroller :global(tbody tr:has([aria-pressed="true"])) { --row-background: var(--brush-soft); }

/* The bars take what's left, and once that's too little, the names wrap. */
.scroller :global(td:first-child) { width: 10.25rem; }
.scroller :global(td:nth-child(n + 3)) { width: 3.9rem; }

/* To keep the figures' columns narrow, a heading has a word to a line, and its arrow takes no room. */
.scroller :global(th button) { position: relative; height: auto; min-height: 0; margin: 0 -0.25rem; padding: 0.25rem; line-height: 1.15; }
.scroller :global(th + th button) { width: min-content; max-width: none; text-align: right; }
.scroller :global(th + th button span) { white-space: normal; }
.scroller :global(th + th svg) { position: absolute; right: 2.55rem; bottom: 0.25rem; }
@media print { .scroller :global(th svg) { display: none; } }

.supplier { display: flex; align-items: center; gap: 0.45rem; }
.supplier input { position: relative; z-index: 1; margin: 0; }
.label { flex: initial; min-height: 0; padding-block: 0.15rem; font-size: inherit; line-height: 1.1; text-align: left; white-space: normal; }
.label[aria-pressed="true"] { font-weight: 600; }

/* The name's button covers its whole row, so a click on the bar counts too. */
.label::after { content: ""; position: absolute; inset: 0; }

.spend { display: grid; grid-template-columns: 1fr 3.5rem; align-items: center; min-width: 5rem; }
.total, .stake { color: var(--muted-foreground); }
.some { color: var(--foreground); font-weight: 600; }
.lapsed { color: var(--undeclared); font-weight: 600; }

.together {
  display: grid;
  grid-template-columns: 1fr 3.9rem 3.9rem;
  align-items: center;
  margin: -0.6rem 0 0;
  padding: 0.5rem 0 0;
  border-top: 1px solid var(--border);
  font-size: 0.85rem;
  line-height: 1.2;
}

.together span + span { text-align: right; }
.together small { display: block; color: var(--muted-foreground); font-size: 0.75rem; }

/* A phone has room for the bar or its figure, but not for both. */
@media (max-width: 28rem) {
  .spend { grid-template-columns: 1fr; min-width: 0; }
  .total { display: none; }
}
