.seen dd { color: var(--seen); }
.hidden dd { color: var(--hidden); }

.layer-sum { min-height: 2lh; margin: 0; font-size: 0.85rem; }
