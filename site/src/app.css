/* The page is as wide as it can be while the whole stall, which is 5 by 4, fits in the window. */
.page {
  max-width: calc(clamp(22rem, (100dvh - 5rem) * 1.25, 64rem) + var(--sidebar) + 4rem);
  margin-inline: auto;
  padding: 0.75rem clamp(0.5rem, 2vw, 1.5rem) 1rem;
}

.masthead { display: flex; flex-wrap: wrap; align-items: center; gap: 0.25rem 0.6rem; margin-bottom: 0.75rem; }
.masthead img { width: 2rem; }
.masthead h1 { margin: 0 auto 0 0; font-size: clamp(1.35rem, 3vw, 1.9rem); }

.toolbar { display: flex; flex: 0 1 var(--sidebar); align-items: center; gap: 0.25rem; }
.toolbar > span { margin-left: auto; font-size: 0.85rem; white-space: nowrap; }
main > :global([role="tabpanel"]) { margin: 0; padding: 0; }
