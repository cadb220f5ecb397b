.controls { display: grid; grid-template-columns: auto minmax(0, 1fr) 2.5rem; align-items: center; gap: 0.9rem; }
.controls > * { margin: 0; }
select { grid-column: span 2; }
output { text-align: end; font-variant-numeric: tabular-nums; }
.figures { grid-column: 1 / -1; padding-top: 0.9rem; border-top: 1px solid var(--border); }
