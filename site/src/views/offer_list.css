label { display: flex; align-items: center; gap: 0.5rem; font-size: inherit; font-weight: 400; }
label input { flex: none; margin: 0; }

/* The words go before the figure, so that a column's digits still line up. */
.outcome { display: flex; flex-flow: row-reverse wrap; align-items: baseline; gap: 0 0.4rem; }
.outcome small { color: var(--muted-foreground); font-size: 0.75rem; }
