.mark-panel {
  --chart-labels: 3.2rem;
  --thumb-radius: 0.6rem;
  display: grid;
  grid-template-columns: minmax(0, 1fr) 24rem;
  gap: 1.5rem 2rem;
}

.findings { display: grid; align-content: start; gap: 1rem }

@media (width < 56rem) {
  .mark-panel { grid-template-columns: minmax(0, 1fr) }
}

.mark-heading { display: flex; flex-wrap: wrap; align-items: center; gap: 0.25rem 0.4rem }
.mark-heading h2 { min-width: 11.5rem; margin: 0; font-variant-numeric: tabular-nums }

/* The slider is a thumb's radius wider than the chart each way, so that the two line up. */
.mark-slider {
  display: block;
  width: calc(100% - var(--chart-labels) + var(--thumb-radius));
  height: 1.5rem;
  margin: 0.4rem 0 0 auto;
  padding: 0;
  appearance: none;
  background: linear-gradient(var(--border) 0 0) center / 100% 4px no-repeat;
  cursor: ew-resize;
}

.mark-slider::-webkit-slider-thumb {
  width: calc(2 * var(--thumb-radius));
  height: calc(2 * var(--thumb-radius));
  border: 2px solid #1a1500;
  border-radius: 50%;
  appearance: none;
  background: var(--mark);
  box-shadow: none;
}

.mark-slider::-moz-range-thumb {
  box-sizing: border-box;
  width: calc(2 * var(--thumb-radius));
  height: calc(2 * var(--thumb-radius));
  border: 2px solid #1a1500;
  border-radius: 50%;
  background: var(--mark);
  box-shadow: none;
}
