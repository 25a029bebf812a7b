.mark-panel { display: grid; grid-template-columns: minmax(0, 1fr) 19rem; gap: 1.5rem 2rem }

@media (width < 50rem) {
  .mark-panel { grid-template-columns: minmax(0, 1fr) }
}

.mark-heading { display: flex; flex-wrap: wrap; align-items: center; gap: 0.25rem 0.4rem }
.mark-heading h2 { min-width: 11.5rem; margin: 0; font-variant-numeric: tabular-nums }
.mark-slider { width: 100% }
