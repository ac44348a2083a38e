.effect { display: flex; align-items: center; gap: 0.4rem; }
.points { flex: none; width: 3rem; text-align: right; }

.scale { position: relative; flex: 1; min-width: 4rem; height: 1.2rem; background: linear-gradient(var(--input) 0 0) 50% / 1px 100% no-repeat; }
.scale span { position: absolute; inset-block: 20%; background: var(--tone); }
.failing .scale span { right: 50%; border-radius: 3px 0 0 3px; }
.clear .scale span { left: 50%; border-radius: 0 3px 3px 0; }

ul { margin: 0; padding: 0; list-style: none; font-size: 0.85rem; }
li { display: grid; grid-template-columns: 4rem 1fr minmax(0, 8rem); align-items: center; gap: 0.5rem; min-height: 1.5rem; margin: 0; }
li .tipping { text-align: right; }
.note { margin: 0.3rem 0 0; color: var(--muted-foreground); font-size: 0.75rem; }
