/* The plan and the close-up share these styles. Their lengths are in meters. */
.drawing { display: block; width: 100%; background: var(--night); user-select: none }
.drawing text { text-anchor: middle; font-variant-numeric: tabular-nums }

.ballast { fill: none; stroke: #16212f; stroke-width: 3.4 }
.sleepers { fill: none; stroke: #253448; stroke-width: 2.3; stroke-dasharray: 0.25 0.5 }
.rail { fill: none; stroke: #62748c; stroke-width: 0.11 }
.floor { fill: #2c3a4d }
.warning-strip { fill: #d9b23a }
.tick path { stroke: #71849c; stroke-width: 0.1 }
.tick text { fill: #8fa1b8; font-size: 1.2px }

.hazard-ground { fill: #4a3018 }
.hazard-stripe { fill: #f08a24 }
.obstacle.barrier { fill: url(#hazard); stroke: #ffa347; stroke-width: 0.1 }
.obstacle.pillar { fill: #c3a6ff }

.exit path { fill: #12a86d; stroke: #b8f5d8; stroke-width: 0.1 }
.exit text { fill: #b8f5d8; stroke: var(--night); stroke-width: 0.35; paint-order: stroke; font-size: 1.2px; font-weight: 650 }
.exit.closed path { fill: #d92d3a; stroke: #ffc9cd }
.exit.closed text { fill: #ffc9cd }
.cut-off { fill: url(#cut-off); pointer-events: none }
.cut-off-ground { fill: #2a1527 }
.cut-off-stripe { fill: #8f3569 }

.landing { fill: var(--open); opacity: 0.26; pointer-events: none }
.landing.shut { fill: var(--shut); opacity: 0.5 }

.car .body { fill: #dbe3ee }
.car .coupler { stroke: #8fa1b8; stroke-width: 1.2 }
.car .windshield { fill: #1d2b3d }
.car .bogie { fill: #9fadc0 }
.car-number { fill: #4b5c73; font-size: 1.4px; font-weight: 700 }

.door .doorway { fill: #12a86d }
.door.shut .doorway { fill: #e5323f }
.tag rect { fill: transparent }
.tag .name { fill: var(--open); font-size: 1.25px; font-weight: 650 }
.tag .gap { fill: #9badc4; font-size: 1.1px }
.shut .tag rect { fill: #d92d3a }
.shut .tag .name { fill: white }

.flag path { stroke: var(--mark); stroke-width: 0.14 }
.flag .tolerance { fill: var(--mark); opacity: 0.35 }
.flag .sign { fill: var(--mark) }
.flag text { fill: #1a1500; font-size: 1.4px; font-weight: 700 }
.flag.forbids .sign { fill: #d92d3a }
.flag.forbids text { fill: white }

.picked .tag rect { stroke: white; stroke-width: 0.18 }

.close-up { margin: 0; overflow: hidden; border-radius: var(--radius); background: var(--night) }
.close-up figcaption { padding: 0.75rem 1rem; color: var(--muted-foreground) }
.close-up .obstacle { stroke-width: 0.03 }
.close-up .car-number, .close-up .bogie { display: none }
.drifted .doorway { fill: none; stroke: #4b5c73; stroke-width: 0.02; stroke-dasharray: 0.07 0.05 }
.door-name { fill: white; font-size: 28px; font-weight: 700 }
.dimension path { fill: none; stroke: white; stroke-width: 2 }
.dimension rect { fill: white }
.dimension text { fill: var(--night); font-size: 22px; font-weight: 650 }

/* Otherwise the browser takes a finger's drag for scrolling, and cancels it. */
#plan { touch-action: none }

.train, .flag, .movable, .edge-point { cursor: grab }
.tag { cursor: pointer }
.tool-edge, .tool-pillar .floor, .tool-barrier .floor, .tool-exit .floor { cursor: crosshair }
.tool-edge :is(.train, .flag, .movable) { pointer-events: none }
.tool-edge .car { opacity: 0.45 }

.halo { fill: transparent }
.selected .halo, .selected .barrier, .selected .exit path { stroke: white; stroke-width: 0.16 }
.barrier-side { fill: #ffd9b0; stroke: transparent; stroke-width: 0.6; cursor: ew-resize }
.exit-side { fill: #e8fff4; stroke: transparent; stroke-width: 0.6; cursor: ew-resize }
.edge-point { fill: var(--night); stroke: white; stroke-width: 0.3 }
.edge-point.selected { fill: var(--mark) }
.stroke { fill: none; stroke: white; stroke-width: 0.3; stroke-linejoin: round; pointer-events: none }

/* The doors are only judged where the train stands still. */
.landing, .tag { transition: opacity 0.2s }
.rolling :is(.landing, .tag) { opacity: 0; transition: none }
.rolling .door .doorway { fill: #71849c }
