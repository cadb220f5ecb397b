@import "stet/look";

@palette { color: #d9590b; gray: warm }

:root {
  --radius: 12px;
  --sidebar: min(26rem, 48vw);
  --font-heading: "Iowan Old Style", "Palatino Linotype", Palatino, Georgia, "Liberation Serif", serif;
  --paper: light-dark(#fbf4e6, #1a1611);
  --seen: light-dark(#1f7ac4, #6db9f5);
  --hidden: light-dark(#d4600a, #ff9f33);
  --chalk: #fbf1dc;
}

html, body { background: var(--paper); }

/* The stall on the left, and a column of cards on the right. */
.workspace { display: grid; grid-template-columns: minmax(0, 1fr) var(--sidebar); gap: 1rem; align-items: start; }
.stage { position: relative; container-type: inline-size; }
.sidebar { display: grid; grid-template-columns: minmax(0, 1fr); gap: 1rem; }

/* These keep the stack in sight. src/views/in_sight.stet says how, and explains both limits. */
.workspace { --stage-limit: 125dvh; }
.pinned { position: sticky; top: 0; z-index: 1; max-width: var(--stage-limit); }
#stage-top { position: absolute; }
#guess-form { scroll-margin-bottom: 0.75rem; }

/* The stall is above the cards. This isn't a grid, where a pinned stage couldn't leave its row. */
@media (max-width: 56rem) and (min-height: 32rem), (max-width: 38rem) {
  :root { --sidebar: 100%; }
  .workspace { --stage-limit: 72dvh; display: flex; flex-direction: column; align-items: stretch; gap: 0.75rem; }
  .stage { width: 100%; max-width: var(--stage-limit); margin-inline: auto; }
  .workspace.closed .sidebar { order: -1; }
}

.eyebrow { color: var(--muted-foreground); font-size: 0.75rem; font-weight: 600; letter-spacing: 0.08em; text-transform: uppercase; }

/* A row of large numbers, each under its name. */
.figures { display: flex; justify-content: space-between; gap: 0.75rem; margin: 0; }
.figures dt { color: var(--muted-foreground); font-size: 0.8rem; white-space: nowrap; }
.figures dd { margin: 0; font: 700 2.1rem/1.1 var(--font-heading); font-variant-numeric: lining-nums tabular-nums; }

.chart-card { display: grid; gap: 0.4rem; }
.chart-card header { display: flex; align-items: center; justify-content: space-between; gap: 0.5rem; margin: 0; }
.chart-card h2 { margin: 0; font: 700 1.25rem/1.2 var(--font-heading); }
.chart-card p { margin: 0; font-size: 0.85rem; }
