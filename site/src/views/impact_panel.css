.impact { scroll-margin: 0.5rem; border-color: var(--brush); box-shadow: 0 0 0 1px var(--brush); }
.title { display: flex; align-items: center; justify-content: space-between; min-height: 1.5rem; }
.title button { margin: -0.4rem; }

.total {
  margin: 0;
  padding: 0.6rem 0.8rem;
  border-radius: var(--radius);
  background: color-mix(in srgb, var(--tone) 9%, transparent);
  font-size: 0.85rem;
}

.total strong { color: var(--tone-text); font-size: 1.6rem; letter-spacing: -0.02em; }
.total small { display: block; color: var(--muted-foreground); font-size: 0.8rem; }

.cars p { margin: 0.2rem 0 0.7rem; font-size: 0.85rem; }
h3 { margin: 0.2rem 0 0.3rem; font-size: 0.85rem; }
ul { margin: 0 0 0.9rem; padding: 0; list-style: none; }

li {
  display: grid;
  grid-template-columns: 1fr auto 5.6rem;
  align-items: baseline;
  gap: 0.1rem 0.5rem;
  margin: 0;
  padding: 0.35rem 0;
  border-top: 1px solid var(--border);
  font-size: 0.85rem;
}

.import { grid-template-columns: 6.6rem 1fr 4rem; align-items: center; }
.name { font-weight: 600; }
.shift, .duty { color: var(--muted-foreground); text-align: right; }
.shift small { font-size: 0.75rem; }
.turned .duty { color: var(--tone-text); font-weight: 600; }

.assemblies {
  display: flex;
  flex-wrap: wrap;
  grid-column: 1 / -1;
  gap: 0.2rem;
  color: var(--muted-foreground);
  font-size: 0.75rem;
}

.assembly {
  padding: 0 0.4rem;
  border-radius: 4px;
  background: color-mix(in srgb, var(--tone) 11%, transparent);
  color: var(--foreground);
}

.assembly small { color: var(--muted-foreground); font-size: inherit; }

@media screen {
  .cars { flex: 1 1 0; min-height: 12rem; margin-right: -0.6rem; padding-right: 0.6rem; overflow-y: auto; }

  /* A long list of picked suppliers scrolls, so that it leaves room for the cars. */
  header { max-height: 9rem; margin: -0.4rem; padding: 0.4rem; overflow-y: auto; }
}

/* Here the panel has a row to itself, and no neighbor to give it a height. */
@media screen and (max-width: 76rem) {
  .cars { flex: none; min-height: 0; max-height: 22rem; }
}
