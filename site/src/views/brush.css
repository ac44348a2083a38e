.brush {
  position: absolute;
  inset: 0 var(--values) 0 var(--names);
  outline: none;
  cursor: crosshair;
  touch-action: pan-y;
  user-select: none;
}

.band {
  position: absolute;
  inset-block: 0;
  border: 1.5px solid var(--brush);
  border-radius: 4px;
  background: color-mix(in srgb, var(--brush) 10%, transparent);
  cursor: grab;
}

.band::before, .band::after {
  content: "";
  position: absolute;
  top: calc(50% - 14px);
  width: 6px;
  height: 28px;
  border-radius: 3px;
  background: var(--brush);
  cursor: ew-resize;
}

.band::before { left: -4px; }
.band::after { right: -4px; }

/* The thumbs' inner edges point at the values, so the slider is a thumb wider on each side. */
.slider {
  --primary: var(--brush);
  --ring: var(--brush);
  margin: 0.15rem calc(var(--values) - 16px) 0 calc(var(--names) - 16px);
}

.controls { display: flex; flex-wrap: wrap; align-items: center; justify-content: space-between; gap: 0.5rem; }
.brushed { margin: 0; font-size: 0.85rem; }
