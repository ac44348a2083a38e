.key { display: flex; flex-wrap: wrap; align-items: center; gap: 0.4rem 0.6rem; min-height: 2rem; }
.key p { margin: 0; font-size: 0.85rem; }
.key .legend { margin-left: auto; }
.filter { border-color: var(--brush); border-radius: 1rem; background: var(--brush-soft); }

.legend { display: flex; flex-wrap: wrap; gap: 0.2rem 1.8rem; margin: 0; font-size: 0.8rem; }
.side { display: inline-flex; flex-wrap: wrap; gap: 0 0.7rem; }
.entry { display: inline-flex; align-items: center; gap: 0.3rem; cursor: help; }
.entry .swatch { width: 11px; height: 11px; border-radius: 3px; }
