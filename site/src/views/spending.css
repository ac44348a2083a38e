.columns-head, .bar-row {
  display: grid;
  grid-template-columns: 6.6rem 1fr 3.9rem 4.1rem;
  align-items: center;
  gap: 0.4rem;
}

.columns-head h2 { grid-column: span 2; }
.columns-head span { color: var(--muted-foreground); font-size: 0.75rem; text-align: right; }

.bar-row {
  width: calc(100% + 0.8rem);
  min-height: 1.5rem;
  margin-inline: -0.4rem;
  padding: 0 0.4rem;
  border-radius: 5px;
  font-size: 0.85rem;
  text-align: left;
}

.bar-row:hover { background: var(--secondary); }
.bar-row[aria-pressed="true"] { background: var(--brush-soft); font-weight: 600; }
.has-choice .bar-row[aria-pressed="false"] .stack-bar { opacity: 0.3; }
.foreign, .total { text-align: right; }
.total { color: var(--muted-foreground); }

.stack-bar { display: flex; height: 12px; }
.stack-bar span { transition: width 0.25s; }
.stack-bar span:last-child { border-radius: 0 3px 3px 0; }

.key { display: flex; flex-wrap: wrap; align-items: center; gap: 0.4rem 0.6rem; min-height: 2rem; }
.key p { margin: 0; font-size: 0.85rem; }
.key .legend { margin-left: auto; }
.filter { border-color: var(--brush); border-radius: 1rem; background: var(--brush-soft); }

.legend { display: flex; flex-wrap: wrap; gap: 0.2rem 1.8rem; margin: 0; font-size: 0.8rem; }
.side { display: inline-flex; flex-wrap: wrap; gap: 0 0.7rem; }
.entry { display: inline-flex; align-items: center; gap: 0.3rem; cursor: help; }
.entry .swatch { width: 11px; height: 11px; border-radius: 3px; }
