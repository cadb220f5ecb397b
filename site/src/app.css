/* The page is as wide as it can be while the whole stall, which is 5 by 4, fits in the window. */
.page {
  max-width: calc(clamp(22rem, (100dvh - 5rem) * 1.25, 64rem) + var(--sidebar) + 4rem);
  margin-inline: auto;
  padding: 0.75rem clamp(0.5rem, 2vw, 1.5rem) 1rem;
}

.masthead { display: flex; flex-wrap: wrap; align-items: center; gap: 0.25rem 0.6rem; margin-bottom: 0.75rem; }
.masthead img { width: 2rem; }
.masthead h1 { flex: 100 1 auto; margin: 0; font-size: clamp(1.35rem, 3vw, 1.9rem); }

.toolbar { display: flex; flex: 1 1 auto; flex-wrap: wrap; align-items: center; gap: 0.25rem 1rem; }
.market-switch { display: flex; flex: 1 0 auto; min-width: 16rem; align-items: center; gap: 0.25rem; white-space: nowrap; }
.market-name { margin-left: auto; font-size: 0.85rem; }
main > :global([role="tabpanel"]) { margin: 0; padding: 0; }
