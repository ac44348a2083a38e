header { display: flex; flex-wrap: wrap; align-items: center; justify-content: space-between; gap: 0.6rem 1rem; }
.title { flex: 1 1 20rem; }

.controls { display: flex; flex-wrap: wrap; align-items: center; gap: 0.6rem; }
.controls label { display: flex; align-items: center; gap: 0.5rem; font-size: 0.85rem; font-weight: 400; }
.controls strong { width: 4rem; }
[type="range"] { width: 7.5rem; min-height: 0; height: 1.3rem; margin: 0; }

.totals { display: flex; flex-wrap: wrap; gap: 0.4rem min(3rem, 6vw); margin: 0; }
.totals dt { color: var(--muted-foreground); font-size: 0.8rem; }
.totals dd { margin: 0; font-size: 1.45rem; font-weight: 600; line-height: 1.3; }

.under-cushion, .exposure {
  margin: 0;
  padding: 0.5rem 0.8rem;
  border-radius: var(--radius);
  background: color-mix(in srgb, var(--tone) 12%, transparent);
  font-size: 0.85rem;
}

.exposure small { display: block; color: var(--muted-foreground); font-size: 0.75rem; }

.name { font-weight: 600; }
.taken { display: flex; flex-wrap: wrap; gap: 0.2rem; }
.taken span { padding: 0 0.4rem; border-radius: 4px; background: var(--brush-soft); }
