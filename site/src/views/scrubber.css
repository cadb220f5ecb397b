/* It hangs on the awning, where it covers nothing, unless the stall is too small for that. */
.scrubber {
  position: absolute;
  inset: 0.5rem 22% auto;
  display: flex;
  align-items: center;
  gap: 0.75rem;
  padding: 0.3rem 1rem;
  border-radius: 2rem;
  background: var(--card);
  box-shadow: 0 2px 8px rgb(0 0 0 / 0.3);
  font-size: 0.85rem;
  white-space: nowrap;
}

input { flex: 1; min-width: 0; }

@container (max-width: 36rem) {
  .scrubber { position: static; margin-top: 0.5rem; background: none; box-shadow: none; }
}
