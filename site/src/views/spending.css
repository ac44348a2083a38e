.columns-head, .bar-row {
  display: grid;
  grid-template-columns: 6.6rem 1fr 3.9rem 4.1rem;
  align-items: center;
  gap: 0.4rem;
}

.columns-head h2 { grid-column: span 2; }
.columns-head span { color: var(--muted-foreground); font-size: 0.75rem; text-align: right; }

.bar-row {
  width: calc(100% + 0.8rem);
  min-height: 1.5rem;
  margin-inline: -0.4rem;
  padding: 0 0.4rem;
  border-radius: 5px;
  font-size: 0.85rem;
  text-align: left;
}

.bar-row:hover { background: var(--secondary); }
.bar-row[aria-pressed="true"] { background: var(--brush-soft); font-weight: 600; }
.has-choice .bar-row[aria-pressed="false"] :global(.stack-bar) { opacity: 0.3; }
.foreign, .total { text-align: right; }
.total { color: var(--muted-foreground); }
