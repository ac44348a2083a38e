.chart { --names: 7.2rem; --values: 4rem; }

.axis {
  position: relative;
  height: 1.4rem;
  margin: 0 var(--values) 0 var(--names);
  color: var(--muted-foreground);
  font-size: 0.75rem;
}

.axis span { position: absolute; translate: -50% 0; }
.axis .threshold { color: var(--foreground); font-weight: 700; }

.lanes { position: relative; }
ol { margin: 0; padding: 0; list-style: none; }

/* The side that pays duty is tinted, and ends at the threshold's line. */
.backdrop {
  position: absolute;
  inset: 0 var(--values) 0 var(--names);
  background:
    linear-gradient(var(--foreground) 0 0) 50% / 1.5px 100% no-repeat,
    linear-gradient(to right, color-mix(in srgb, var(--failing) 7%, transparent) 50%, transparent 0);
}

.lane {
  display: grid;
  grid-template-columns: var(--names) 1fr var(--values);
  align-items: center;
  height: 1.5rem;
  margin: 0;
  font-size: 0.85rem;
}

.track {
  position: relative;
  height: 100%;
  background: linear-gradient(var(--border) 0 0) center / 100% 1px no-repeat;
}

.track span { position: absolute; top: 50%; transition: left 0.25s, right 0.25s; }
.stem { height: 3px; translate: 0 -50%; background: var(--tone); opacity: 0.55; }

.dot {
  width: 12px;
  height: 12px;
  translate: -50% -50%;
  border-radius: 50%;
  background: var(--tone);
  box-shadow: 0 0 0 1.5px var(--card);
}

.name { font-weight: 600; }
.reading { display: flex; justify-content: end; gap: 0.2rem; }
.margin { color: var(--tone-text); font-weight: 600; }

.meaning { margin: 0; color: var(--muted-foreground); font-size: 0.75rem; }

.outside .name, .outside .margin { color: var(--muted-foreground); font-weight: 400; }
.outside .track span { opacity: 0.35; }

.trail { translate: 0 -50%; border-top: 2px dotted var(--tone); }

.ghost-dot {
  width: 11px;
  height: 11px;
  translate: -50% -50%;
  border: 2px solid var(--tone);
  border-radius: 50%;
  background: var(--card);
}

/* A move that leaves the verdict as it was is drawn quietly. */
.move:not(.crosses) { --tone: var(--input); }
.outside .crosses span { opacity: 0.8; }
