.order-list :global(svg) { display: inline; width: 1em; height: 1em; color: var(--destructive); vertical-align: -0.125em; }

.some { font-weight: 600; }

.takers { display: flex; flex-wrap: wrap; gap: 0.2rem; margin: 0; padding: 0; list-style: none; }
.takers li { display: flex; align-items: center; gap: 0.25rem; margin: 0; padding: 0 0.4rem; border-radius: 4px; background: var(--secondary); }
.takers .at-stake { background: color-mix(in srgb, var(--failing) 13%, var(--card)); font-weight: 600; }
