.tree { font-size: 0.85rem; }
@media screen { .tree { flex: 1 1 0; min-height: 26rem; overflow: auto; } }

/* A row grows when its words wrap. */
.tree :global([role="treeitem"]) { height: auto; min-height: 1.75rem; }
@media (pointer: coarse) { .tree :global([role="treeitem"]) { min-height: 2.5rem; } }

.branch { display: grid; flex: 1; grid-template-columns: minmax(0, 1fr) 8rem 3.6rem; align-items: center; gap: 0.5rem; }
.what { display: flex; flex-wrap: wrap; align-items: baseline; gap: 0 0.5rem; padding-block: 0.15rem; line-height: 1.2; white-space: normal; }
.what small { color: var(--muted-foreground); font-size: 0.75rem; }
.what .verdict { color: var(--tone-text); }
.what .turn, .what .replaced { padding: 0.1rem 0.35rem; border-radius: 4px; background: var(--brush-soft); color: var(--foreground); }
.how { display: flex; align-items: center; gap: 0.4rem; }
.part .how { color: var(--muted-foreground); }
.swatch { width: 11px; height: 11px; border-radius: 3px; }
.cost { text-align: right; }

.meter { position: relative; flex: 1; height: 7px; border-radius: 4px; background: var(--accent); }
.fill { display: block; height: 100%; border-radius: inherit; background: var(--tone); }
.mark { position: absolute; inset-block: -3px; width: 1.5px; background: var(--foreground); }
.share { width: 3.4rem; color: var(--tone-text); text-align: right; }

/* A phone has room for an assembly's share or its meter, but not for both. */
@media (max-width: 36rem) {
  .branch { grid-template-columns: minmax(0, 1fr) auto 3.2rem; }
  .meter { display: none; }
}
