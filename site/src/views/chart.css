.chart { display: block; width: 100%; max-width: 34rem; margin-inline: auto; }

.rule { stroke: var(--border); }
text { fill: var(--muted-foreground); font-size: 11px; }
.level { text-anchor: end; }
.name { text-anchor: middle; }
.name.current { fill: var(--foreground); font-weight: 700; }
.points { fill: var(--foreground); stroke: var(--card); stroke-width: 3; stroke-linejoin: round; paint-order: stroke; font-size: 12px; font-weight: 700; text-anchor: middle; pointer-events: none; }

.seen { --ink: #3f9be4; }
.inside { --ink: #ff9a1a; }
rect { fill: var(--ink); }
.bar.faded { opacity: 0.45; }

@media (prefers-reduced-motion: no-preference) {
  .bar { animation: grow 0.5s ease-out; transform-box: fill-box; transform-origin: bottom; }
}

@keyframes grow { from { scale: 1 0; } }

.guesses { fill: var(--foreground); stroke: var(--card); stroke-width: 1.5; pointer-events: none; }
.guesses polyline { fill: none; stroke: var(--foreground); stroke-width: 2; stroke-linejoin: round; }

.legend { display: flex; flex-wrap: wrap; justify-content: center; gap: 0 0.9rem; margin: 0; padding: 0; list-style: none; font-size: 0.78rem; }
.legend li { display: flex; align-items: center; gap: 0.3rem; margin: 0; }

/* A contrast theme leaves the chart's own colors alone, so the marks have to keep theirs. */
.legend li::before { content: ""; width: 0.7em; height: 0.7em; background: var(--ink); forced-color-adjust: none; }
.legend .guessed::before { border-radius: 50%; background: var(--foreground); }
