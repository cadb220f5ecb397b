.stall { display: block; width: 100%; border-radius: var(--radius); box-shadow: 0 10px 30px rgb(60 30 0 / 0.25); user-select: none; }

.canopy { display: block; width: 100%; }
.awning { filter: drop-shadow(0 8px 8px rgb(0 0 0 / 0.4)); }
.awning path { fill: #c9402b; }
.awning .pale { fill: #fbf1dc; }
.awning .fold { fill: rgb(60 10 0 / 0.13); }

.counter path { stroke: rgb(70 40 10 / 0.25); stroke-width: 2; }

text { fill: var(--chalk); font-family: var(--font-heading); font-weight: 700; text-anchor: middle; }

.shutter rect { fill: #4f7a68; stroke: #2e4f41; stroke-width: 3; }
.shutter path { stroke: rgb(255 255 255 / 0.14); stroke-width: 4; }
.shutter .handle { fill: #e0c27a; }
.shutter .string { fill: none; stroke: #ecd0a0; stroke-width: 3; }
.shutter .sign { fill: #17261f; stroke: #c9a674; stroke-width: 10; }
.shutter text { font-size: 66px; }

.countdown circle { fill: #12281f; stroke: rgb(255 255 255 / 0.15); stroke-width: 7; }
.countdown .left { fill: none; stroke: var(--chalk); }
.countdown text { font-size: 38px; }
