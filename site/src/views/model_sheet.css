.model { display: flex; flex-direction: column; gap: 1rem; width: min(76rem, 100vw); max-width: 100vw; padding: 1.2rem 1.6rem; }
.model > * { margin: 0; }

/* The words wrap beside the close button, which stays in the corner. */
.top { position: relative; display: flex; flex-wrap: wrap; align-items: center; gap: 0.3rem 0.8rem; padding-right: 3rem; }
.top h2 { flex: none; margin: 0; font-size: 1.5rem; }
.top button { position: absolute; top: 0; right: 0; }

.verdict-badge {
  padding: 0.1rem 0.6rem;
  border-radius: 1rem;
  background: color-mix(in srgb, var(--tone) 14%, transparent);
  color: var(--tone-text);
  font-weight: 600;
}

/* The mark's meaning goes beside the facts, so that a tick doesn't move the offers under them. */
.summary { display: flex; flex-wrap: wrap; align-items: center; gap: 0.6rem 3rem; padding-bottom: 1rem; border-bottom: 1px solid var(--border); }
.meaning { flex: 1 1 16rem; margin: 0; font-size: 0.8rem; }

.facts { display: flex; flex-wrap: wrap; gap: 0.6rem 3rem; margin: 0; }
.facts dt, .facts dd { margin: 0; color: var(--muted-foreground); font-size: 0.8rem; line-height: 1.3; }
.facts dt + dd { color: var(--foreground); font-size: 1.45rem; font-weight: 650; }
.facts dd.toned { color: var(--tone-text); }

.halves { display: grid; flex: 1; grid-template-columns: minmax(0, 5fr) minmax(0, 6fr); gap: 1.2rem 2.5rem; }
.half { display: flex; flex-direction: column; gap: 1.2rem; }
section.half { gap: 0; }

ul { margin: 0; padding: 0; list-style: none; font-size: 0.85rem; }
li { display: grid; grid-template-columns: 1fr 18% 3.4rem; align-items: center; gap: 0.5rem; min-height: 1.5rem; margin: 0; }
.what small { margin-left: 0.5rem; color: var(--muted-foreground); font-size: 0.75rem; font-weight: 400; }
.swatch { display: block; height: 10px; border-radius: 0 3px 3px 0; }
.weight { text-align: right; }

@media (max-width: 60rem) {
  .model { padding-inline: 1rem; }
  .halves { grid-template-columns: minmax(0, 1fr); }
}

@media (max-width: 36rem) {
  .what small { display: block; margin: 0 0 0.25rem; }
}
