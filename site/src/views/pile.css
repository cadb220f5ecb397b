.mat { fill: #2f5a2c; stroke: #47783c; stroke-width: 0.35; stroke-linejoin: round; }
.slat { fill: #ecd0a0; stroke: #8a6540; stroke-width: 0.08; }
.slat.far { fill: #c9a674; }

.coat-painted { --gleam: #d2efff; --peel: #49a7ee; --rim: #144f9c; --night: #041640; }
.coat-ripe { --gleam: #ffd98a; --peel: #ff9a1a; --rim: #b84605; --night: #4a0c00; }
.shade-0 { --shadow: 0%; }
.shade-1 { --shadow: 11%; }
.shade-2 { --shadow: 20%; }
.shade-3 { --shadow: 29%; }
stop:nth-child(1) { stop-color: color-mix(in oklab, var(--gleam), var(--rim) calc(var(--shadow) * 2)); }
stop:nth-child(2) { stop-color: color-mix(in oklab, var(--peel), var(--night) var(--shadow)); }
stop:nth-child(3) { stop-color: color-mix(in oklab, var(--rim), var(--night) var(--shadow)); }

.stalk { fill: #6b7018; }
.gap { fill: none; stroke: #6f9483; stroke-width: 0.13; }

/* The room for a label is worked out from the four font sizes below. If you change one, change
   scene/labels.stet to suit, and the measure in test/legibility.stet that checks it. */
.label text { fill: var(--chalk); stroke: #12281f; stroke-width: 5; stroke-linejoin: round; paint-order: stroke; text-anchor: middle; }
.layer-total { font: 700 25px var(--font-heading); font-variant-numeric: lining-nums; }
.label .working { fill: #b9cfc2; stroke: none; font-size: 15px; }

/* A phone shrinks the whole stall, so there the labels take all the room that they have. */
@container (max-width: 28rem) {
  .layer-total { font-size: 30px; }
  .label .working { fill: var(--chalk); font-size: 18px; word-spacing: -0.2em; }
}
