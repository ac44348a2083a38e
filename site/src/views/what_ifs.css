.threshold { display: flex; align-items: center; gap: 0.5rem; font-size: 0.85rem; font-weight: 400; }
input { --primary: var(--brush); --ring: var(--brush); width: 7.5rem; min-height: 0; height: 1.3rem; margin: 0; }

.shift { display: flex; align-items: center; gap: 0.4rem; }
.shift span { flex: none; width: 3rem; text-align: right; }
.shift input { flex: 1; }
.moved span { color: var(--brush); font-weight: 700; }
