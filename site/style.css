@import "stet/look";
@import "./drawing.css";

@palette { color: #2f6fde; gray: cool }

:root {
  --night: #0e1621;
  --mark: #ffd23f;
  --open: #0c8154;
  --shut: #cf2f3c;
  --gutter: clamp(0.75rem, 2vw, 1.75rem);
}

.dark { --open: #3ddc97; --shut: #ff6470 }

@media screen and (prefers-color-scheme: dark) {
  :root { --open: #3ddc97; --shut: #ff6470 }
}

.masthead {
  display: flex;
  flex-wrap: wrap;
  align-items: center;
  gap: 0.25rem 1rem;
  padding: 0.6rem var(--gutter);
}

.masthead h1 { display: flex; align-items: center; gap: 0.5rem; margin: 0; font-size: 1.15rem }
.masthead-buttons { display: flex; gap: 0.25rem; margin-inline-start: auto }
.station { margin: 0; color: var(--muted-foreground); overflow-wrap: anywhere }

/* The plan is on a dark ground by day and by night, as a control room's screens are. */
.stage { position: relative; background: var(--night); color: var(--foreground) }

.stage-bar {
  display: flex;
  flex-wrap: wrap;
  align-items: center;
  gap: 0.5rem 0.75rem;
  padding: 0.75rem var(--gutter) 0;
}

.stage-bar .segmented { flex-wrap: wrap; max-width: 100%; height: auto }

.tally { display: flex; gap: 0.9rem; min-width: 9rem; margin: 0 0 0 0.5rem; white-space: nowrap }
.tally strong { font-size: 1.5rem; line-height: 1; font-variant-numeric: tabular-nums }
.opens { color: var(--open) }
.shuts { color: var(--shut) }

.desk { padding: 0.25rem var(--gutter) 2rem }
.desk h2 { margin: 0 0 0.5rem; font-size: 1rem }
.desk section { min-width: 0 }

.door-chip {
  display: inline-block;
  min-width: 2.3rem;
  margin-inline-end: 0.25rem;
  padding: 0.05rem 0.3rem;
  border-radius: 0.3rem;
  color: var(--open);
  font-weight: 650;
  text-align: center;
}

.door-chip.shut { background: #d92d3a; color: white }

.rank {
  display: inline-grid;
  place-items: center;
  width: 1.3rem;
  height: 1.3rem;
  border-radius: 50%;
  background: var(--mark);
  color: #1a1500;
  font-size: 0.8rem;
  font-weight: 700;
}

.stale { opacity: 0.35; transition: opacity 0.15s }

.panel { margin: 0; padding: 0.75rem 0 0 }

.doors-panel { display: grid; grid-template-columns: minmax(0, 1fr) min(30rem, 34%); align-items: start; gap: 1.5rem }
.door-table { max-height: 27rem }

/* The headings wrap, so that the last column's boxes stay in sight on a small laptop. */
.door-table th button { height: auto; min-height: 2rem; text-align: inherit; white-space: normal }

@media (width < 64rem) {
  .doors-panel { grid-template-columns: minmax(0, 1fr) }
  .doors-panel .close-up { order: -1; max-width: 30rem }
}

.toolbox { display: flex; flex-wrap: wrap; gap: 0.5rem; margin-inline-start: auto }

.hint {
  position: absolute;
  inset: auto 9rem 0.6rem var(--gutter);
  margin: 0;
  color: var(--muted-foreground);
  font-size: 0.85rem;
  pointer-events: none;
}

.hint.alarm { width: fit-content; padding: 0.3rem 0.7rem; border-radius: var(--radius); background: #c22633; color: white }

.section-heading { display: flex; flex-wrap: wrap; align-items: center; gap: 0.4rem; margin-bottom: 0.25rem }
.section-heading h2 { margin: 0 auto 0 0 }

.platform-panel { display: flex; flex-wrap: wrap; gap: 1.5rem 2.5rem }
.platform-panel .settings { flex: 1 1 22rem }
.platform-panel .works { display: grid; flex: 2 1 33rem; align-content: start; gap: 1.5rem; min-width: 0 }
.platform-panel .edge { flex: 1 1 21rem }
.setting-fields { display: grid; grid-template-columns: 1fr 1fr; align-items: start; gap: 0.9rem 1rem }
.length input { width: 100%; min-width: 0; font-variant-numeric: tabular-nums }
.figures { max-height: 22rem }
.figures td { padding-block: 0.25rem }
.figures [aria-pressed="true"] { color: var(--primary-text); font-weight: 700 }
.edge-facts { margin-top: 0.5rem }

.trains-panel { display: grid; grid-template-columns: 13rem minmax(0, 1fr); align-items: start; gap: 1.5rem 2.5rem }
.trains-panel p.muted { margin: 0 0 0.4rem }
.type-details { display: grid; gap: 0.6rem }
.cars > li { padding-block: 0.3rem }

@media (width < 44rem) {
  .trains-panel { grid-template-columns: minmax(0, 1fr) }
}

/* The plan stays in sight while a long list is scrolled, if there's room for both. */
@media screen and (width >= 60rem) and (height >= 46rem) and (aspect-ratio <= 2) {
  .stage { position: sticky; top: 0; z-index: 5 }
  html { scroll-padding-top: calc(22vw + 5rem) }
}

.notice > p { margin: 0 0 0.75rem }
.directions { display: grid; grid-template-columns: repeat(auto-fit, minmax(min(32rem, 100%), 1fr)); gap: 1rem 2.5rem }
.orders h3 { margin: 0.5rem 0 0; font-size: 1.1rem }

.mark-sign {
  padding: 0.15rem 0.45rem;
  border-radius: 0.3rem;
  background: var(--mark);
  color: #1a1500;
  font-weight: 700;
}

@media print {
  .masthead, .stage, [role="tablist"], .notice .section-heading button { display: none }
  .notice h2 { font-size: 1.5rem }
}

.board-frame { width: 100%; aspect-ratio: var(--shape) }

@media (width < 44rem) {
  .masthead-buttons { margin-inline: -0.5rem 0 }
  .board-frame { height: 15rem; aspect-ratio: auto }
  .toolbox { flex-direction: row-reverse; margin-inline-start: 0 }
  .toolbox .segmented button, .toolbox > button { padding-inline: 0.4rem }
  .tally { margin: 0; gap: 0.5rem }
  .stage-bar .segmented svg { display: none }
  .hint { position: static; min-height: 3.2em; padding: 0 var(--gutter) 0.5rem }
}
