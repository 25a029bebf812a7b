.car-row { display: flex; flex: 1; flex-wrap: wrap; align-items: center; gap: 0.3rem 0.75rem; min-width: 0 }
.car-row strong { width: 3rem }
.car-row label { flex: 0 1 5rem; gap: 0; margin: 0; color: var(--muted-foreground); font-size: 0.75rem }
.car-row label.doors { flex: 1 1 10rem }
.car-row input { width: 100%; min-width: 0; color: var(--foreground); font-size: var(--font-size) }
.buttons { display: flex }
.mistake { display: flex; flex-basis: 100%; flex-wrap: wrap; gap: 0 0.5rem; margin: 0 }

svg { width: 12rem }
.body { fill: var(--muted); stroke: var(--muted-foreground); stroke-width: 0.14 }
circle { fill: var(--muted-foreground) }
.leaf { fill: var(--primary) }
.leaf.out-of-use { fill: var(--shut) }
