.brush {
  position: absolute;
  inset: 0 var(--values) 0 var(--names);
  outline: none;
  cursor: crosshair;
  touch-action: pan-y;
  user-select: none;
}

.band {
  position: absolute;
  inset-block: 0;
  border: 1.5px solid var(--brush);
  border-radius: 4px;
  background: color-mix(in srgb, var(--brush) 10%, transparent);
  cursor: grab;
}

.band::before, .band::after {
  content: "";
  position: absolute;
  top: calc(50% - 14px);
  width: 6px;
  height: 28px;
  border-radius: 3px;
  background: var(--brush);
  cursor: ew-resize;
}

.band::before { left: -4px; }
.band::after { right: -4px; }

/* The widget points its thumbs' inner edges at the values, so it's a thumb wider on each side. */
.slider {
  --primary: var(--brush);
  --ring: var(--brush);
  margin: 0.15rem calc(var(--values) - 16px) 0 calc(var(--names) - 16px);
  container-type: inline-size;
  isolation: isolate;
}

/* Each of its inputs is moved in by half a thumb, which puts the thumbs' middles under the band's edges. */
.slider :global(input) { position: relative; left: 8px; }
.slider :global(input + input) { left: -8px; }

/* The inputs then overlap, so the thumbs lie above both tracks, and the second never covers the
   outer half of the first. */
.slider :global(input::-webkit-slider-thumb) { position: relative; z-index: 1; }

.slider :global(input + input::-webkit-slider-thumb) {
  clip-path: inset(-8px -100cqw -8px calc(8px - (100cqw - 32px) * var(--band-share)));
}

.controls { display: flex; flex-wrap: wrap; align-items: center; justify-content: space-between; gap: 0.5rem; }
.brushed { margin: 0; font-size: 0.85rem; }
