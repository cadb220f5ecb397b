.closed-stall { overflow: hidden; border-radius: var(--radius); background: radial-gradient(at 50% 35%, #2c5545, #12281f); }
.receipt { margin: 0.5rem clamp(0.5rem, 3%, 2rem) 1.75rem; padding: 0.5rem; border-radius: 6px; background: var(--card); }

dd small { color: var(--muted-foreground); font-size: 1.1rem; }
