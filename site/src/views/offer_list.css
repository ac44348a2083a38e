.offer-list { padding-bottom: 0.4rem; border-bottom: 1px solid var(--border); }

.offers { margin-inline: -0.5rem; border: 0; font-size: 0.85rem; }
.offers :global(tr) { --row-background: transparent; height: auto; }
.offers :global(tr:has(:checked)) { --row-background: var(--brush-soft); }
.offers :global(th) { background: none; line-height: 1.15; white-space: normal; }

/* The columns are fixed, so that a tick doesn't move them. */
@media (min-width: 48rem) {
  .offers :global(table) { table-layout: fixed; }
  .offers :global(th:nth-child(3)) { width: 5rem; }
  .offers :global(th:nth-child(n + 4)) { width: 15%; }
  .offers :global(td), .offers :global(th) { height: 1.9rem; padding: 0.1rem 0.5rem; }
}

label { display: flex; align-items: center; gap: 0.5rem; font-size: inherit; font-weight: 400; }
label input { flex: none; margin: 0; }
.standing { color: var(--muted-foreground); }
.lacking { color: var(--undeclared); }
