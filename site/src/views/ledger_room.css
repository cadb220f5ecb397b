.blank { justify-items: center; padding-block: 3rem; text-align: center; }
.blank p { max-width: 30rem; font-size: 1rem; }
.blank strong { white-space: nowrap; }

.scores-card { container-type: inline-size; }
.scores { display: grid; grid-auto-flow: column; grid-auto-columns: minmax(0, 3.5rem); margin-top: 2rem; font-size: 0.72rem; line-height: 1; }

.entry { display: grid; grid-template: clamp(8rem, 34cqw, 15rem) auto / minmax(0, 1fr); justify-items: center; gap: 0.35rem; }
.track { display: flex; flex-direction: column; align-items: center; justify-content: flex-end; gap: 0.25rem; width: 100%; border-bottom: 1px solid var(--border); }
.track > * { flex: none; }
.column { width: 70%; background: #ff9a1a; }
.entry-score { font-weight: 700; }

/* A contrast theme paints over any background that isn't in one of its own colors. */
@media (forced-colors: active) {
  .column { background: CanvasText; }
}

/* Where the columns are too narrow for four digits, the figures stand on end. */
@container (max-width: 36rem) {
  .scores:has(> :nth-child(9)) span { writing-mode: vertical-rl; rotate: 180deg; }
  .scores:has(> :nth-child(9)) .entry-number { text-align: end; }
}

.shapes { grid-template-columns: minmax(0, 1fr); }
.shapes :global(tr > *) { min-width: 0; padding-inline: 0.3rem; font-size: 0.85rem; }
