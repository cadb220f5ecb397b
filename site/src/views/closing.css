.closed-stall { container-type: inline-size; overflow: hidden; border-radius: var(--radius); background: radial-gradient(at 50% 35%, #2c5545, #12281f); }
.receipt { margin: 0.5rem clamp(0.5rem, 3%, 2rem) 1.75rem; padding: 0.5rem 0.75rem; border-radius: 6px; background: var(--card); }
.not-entered { margin: 0.75rem 0 0.25rem; font-size: 0.9rem; font-weight: 600; text-align: center; }

dd small { color: var(--muted-foreground); font-size: 1.1rem; }

/* The two that begin a day are on the left, and Challenge a friend is as tall as both. */
.choices { display: grid; grid-template-columns: 1fr minmax(8.5rem, 1fr); gap: 0.5rem; margin-top: auto; }
div.choices > :global(button) { padding-inline: 0.5rem; }
.challenge { grid-area: 1 / 2 / 3; flex-direction: column; height: auto; white-space: normal; }

/* A narrow receipt leaves out the number, the skin and the inside, which the chart shows. */
@container (max-width: 43rem) {
  .receipt :global(tr > :is(:nth-child(1), :nth-child(3), :nth-child(4))) { display: none; }
  .receipt :global(tr > *) { min-width: 0; padding-inline: 0.15rem; font-size: 0.85rem; }
}

@container (width > 43rem) {
  .receipt :global(tr > :last-child) { padding-inline-end: 0.75rem; }
}
