.chart, .legend {
  --clear: #2fbf8333;
  margin-inline: var(--chart-labels) var(--thumb-radius);
  font-size: 0.75rem;
}

.chart { position: relative; padding-top: 0.6rem; cursor: ew-resize; touch-action: pan-y; user-select: none }
.chart svg { position: absolute; width: 100%; height: 100% }

.counts { position: relative; height: 5.5rem; margin-bottom: 0.4rem; border-top: 1px dashed var(--border) }

.counts path {
  fill: var(--open);
  fill-opacity: 0.22;
  stroke: var(--open);
  stroke-width: 1.2;
  vector-effect: non-scaling-stroke;
}

.counts .rank { position: absolute; z-index: 1; translate: -50% -0.1rem; scale: 0.85 }

.lanes { position: relative; display: flex; flex-direction: column; height: 15rem; background: var(--clear) }
.car-lanes { position: relative; display: flex; flex-basis: 0; align-items: center; box-shadow: 0 1px var(--background) }

.side-label { position: absolute; right: calc(100% + 0.4rem); color: var(--muted-foreground); line-height: 1; white-space: nowrap }
.side-label.top { top: -0.4rem }
.side-label.bottom { bottom: 0 }

.axis { position: relative; height: 1.4rem }
.axis span { position: absolute; top: 0.25rem; translate: -50%; color: var(--muted-foreground); white-space: nowrap }

.cursor { position: absolute; inset-block: -0.6rem 1.4rem; width: 2px; translate: -50%; background: var(--foreground) }

.legend { display: flex; flex-wrap: wrap; gap: 0.2rem 1rem; margin-block: 0.25rem 0; padding: 0; list-style: none }
.legend li { display: flex; align-items: center; gap: 0.35rem; margin: 0 }
.legend i { width: 0.75rem; height: 0.75rem; border-radius: 2px; background: currentColor }

.lanes path { fill: currentColor; shape-rendering: crispEdges }
.clear { color: var(--clear) }
.fault-out_of_use { color: #475264 }
.fault-off_platform { color: #c8cfd9 }
.fault-barrier { color: #f08a24 }
.fault-pillar { color: #9a72f0 }
.fault-wide_gap { color: #2b86ec }
.fault-touching { color: #d92d3a }
.fault-no_way_out { color: #d9479b }
.fault-too_far { color: #d4b106 }
.fault-strike { color: #7d1a22 }

@media screen and (prefers-color-scheme: dark) {
  .fault-out_of_use { color: #a9b3c2 }
  .fault-off_platform { color: #2b333f }
}
