@import "stet/look";
@import "./drawing.css";

@palette { color: #2f6fde; gray: cool }

:root {
  --night: #0e1621;
  --mark: #ffd23f;
  --open: light-dark(#0c8154, #3ddc97);
  --shut: light-dark(#cf2f3c, #ff6470);
  --gutter: clamp(0.75rem, 2vw, 1.75rem);
}

.masthead {
  display: flex;
  flex-wrap: wrap;
  align-items: center;
  gap: 0.25rem 1rem;
  padding: 0.6rem var(--gutter);
}

.masthead h1 { margin: 0; font-size: 1.15rem }
.station { margin: 0; color: var(--muted-foreground); overflow-wrap: anywhere }

/* The plan is on a dark ground by day and by night, as a control room's screens are. */
.stage { background: var(--night); color: var(--foreground) }

.stage-bar {
  display: flex;
  flex-wrap: wrap;
  align-items: center;
  gap: 0.5rem 0.75rem;
  padding: 0.75rem var(--gutter) 0;
}

.stage-bar .segmented { flex-wrap: wrap }
