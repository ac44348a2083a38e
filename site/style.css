@import "stet/look";
@import "./tables.css";

@palette { color: #0f7b6c; gray: warm }

:root {
  --font-size: 14px;
  --radius: 8px;
  --page-gutter: clamp(0.75rem, 2vw, 1.75rem);

  --clear: light-dark(#128575, #4cc5b0);
  --on-edge: light-dark(#dd9100, #f2b63e);
  --failing: light-dark(#cf3f35, #ff8073);
  --undeclared: light-dark(#ad3898, #e07ccd);
  --brush: light-dark(#3558c7, #8fa8ff);
  --brush-soft: color-mix(in srgb, var(--brush) 13%, var(--card));
}

html, body { background: light-dark(#f3f2ee, #110f0d); }
body { font-variant-numeric: tabular-nums; }

/* These are named for the verdicts, and color whatever is drawn inside them. */
.clear { --tone: var(--clear); --tone-text: var(--primary-text); }
.on_edge { --tone: var(--on-edge); --tone-text: var(--warning); }
.failing { --tone: var(--failing); --tone-text: var(--destructive); }

/* These are named for the origins of parts. */
.swatch.imported { background: light-dark(#475264, #8f9bb0); }
.swatch.undeclared { background: var(--undeclared); }
.swatch.declared { background: light-dark(#2a9d8b, #35a996); }

.swatch.rolled_up {
  background: repeating-linear-gradient(135deg, #58bba9 0 2px, light-dark(#cdece5, #1d4a43) 2px 4px);
}

main { max-width: 110rem; margin-inline: auto; padding: 0.4rem var(--page-gutter) 4.5rem; }

.board {
  display: grid;
  grid-template-columns: minmax(0, 1.09fr) minmax(0, 1.18fr) minmax(0, 1fr);
  grid-template-areas:
    "margins suppliers countries"
    "margins suppliers components"
    "currencies currencies watchlist"
    "plan plan plan";
  gap: 0.8rem;
  margin-top: 0.4rem;
}

/* The impact panel opens beside the supplier that was clicked, and the other charts make way. */
.board:has(.impact) {
  grid-template-areas:
    "margins suppliers impact"
    "countries components watchlist"
    "currencies currencies currencies"
    "plan plan plan";
}

.currencies { grid-area: currencies; }
.watchlist { grid-area: watchlist; }
.plan { grid-area: plan; }
.impact { grid-area: impact; }
.margins { grid-area: margins; }
.by-supplier { grid-area: suppliers; }
.by-country { grid-area: countries; }
.by-component { grid-area: components; }

@media (max-width: 76rem) {
  .board {
    grid-template-columns: repeat(2, minmax(0, 1fr));
    grid-template-areas:
      "margins suppliers"
      "countries components"
      "currencies currencies"
      "watchlist watchlist"
      "plan plan";
  }

  .board:has(.impact) {
    grid-template-areas:
      "margins suppliers"
      "impact impact"
      "countries components"
      "currencies currencies"
      "watchlist watchlist"
      "plan plan";
  }
}

@media (max-width: 52rem) {
  .board { display: flex; flex-direction: column; }
}

.panel {
  display: flex;
  flex-direction: column;
  gap: 0.6rem;
  min-width: 0;
  padding: 1rem 1.1rem;
  border: 1px solid var(--border);
  border-radius: 12px;
  background: var(--card);
}

.panel h2 { margin: 0; font-size: 1.05rem; }
.panel > header p { margin: 0.1rem 0 0; color: var(--muted-foreground); font-size: 0.85rem; }

/* A section's heading, in a sheet or a panel. A <small> in it is a note at its side. */
.subheading {
  display: flex;
  flex-wrap: wrap;
  align-items: baseline;
  justify-content: space-between;
  gap: 0 1rem;
  margin: 0 0 0.4rem;
  font-size: 0.95rem;
}

.subheading small { color: var(--muted-foreground); font-size: 0.75rem; font-weight: 400; }
.panel .subheading { margin: 0.4rem 0 0.2rem; }

button.name { min-height: 0; font-size: inherit; text-align: left; white-space: nowrap; }
button.name:hover { text-decoration: underline; }

/* A row's tooltip lies over the next row, which still has to take clicks. */
.tip { pointer-events: none; }

.nothing { margin: auto; padding: 1.5rem; color: var(--muted-foreground); text-align: center; }

@media print {
  /* The bars, dots and swatches are backgrounds, which a browser leaves out unless it's told. */
  :root { print-color-adjust: exact; -webkit-print-color-adjust: exact; }
  html, body { background: none; }
  main { padding: 0.4rem 0 0; }

  /* Figures stay with their headings. A table that's too long for one sheet repeats its own. */
  section:not(.order-list), header, dl, tr, li, [role="treeitem"] { break-inside: avoid; }
  h3 { break-after: avoid; }

  /* A model's sheet is printed alone. */
  .tip, .app:has(> dialog) > :not(dialog) { display: none; }
}

@media (prefers-reduced-motion: reduce) {
  * { transition: none !important; }
}
