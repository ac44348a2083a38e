.duty-timeline { --height: 2.3rem; }
.margin-timeline { --height: 6.5rem; }

.caption { display: flex; align-items: center; gap: 0.2rem; height: 1.4rem; margin-left: -0.4rem; }
.caption small { margin-left: auto; color: #b2c7c5; font-size: 0.75rem; }
.ends { display: flex; justify-content: space-between; color: var(--muted-foreground); font-size: 0.75rem; }

.months { position: relative; display: flex; height: var(--height); }
.month { position: relative; flex: 1; border-radius: 3px; cursor: pointer; }
.month:hover { background: color-mix(in srgb, currentColor 10%, transparent); }
.month span { position: absolute; inset-inline: 12%; min-height: 1px; border-radius: 2px; background: var(--tone); opacity: 0.5; }
.month.current span { opacity: 1; }
.zero { position: absolute; inset-inline: 0; border-top: 1px solid; opacity: 0.6; pointer-events: none; }

/* This puts the middle of the thumb under the middle of each of the 24 columns. */
input { display: block; width: calc(100% * 23 / 24 + 16px); min-height: 0; height: 1.3rem; margin: 0 calc(100% / 48 - 8px); }
