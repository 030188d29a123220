.standings { width: auto; max-width: none; margin: 0.5rem 1rem; overflow-wrap: anywhere }
.standings, .standings :global(:is(table, thead, tr, th, td)) { background: var(--paper) }

/* A long label wraps and the scale shrinks, so that the averages stay in sight. */
.version { min-width: 8rem; white-space: normal; overflow-wrap: anywhere }
.standings :global(th:last-child) { width: 38% }

.average { display: flex; align-items: center; justify-content: end; gap: 0.75rem; white-space: nowrap; font-variant-numeric: tabular-nums }

.scale {
  position: relative;
  display: flex;
  align-items: center;
  justify-content: space-between;
  flex: 1;
  min-width: 3rem;
  max-width: 24rem;
  height: 1.5rem;
  margin-inline-end: 0.5rem;
  background: linear-gradient(var(--muted-foreground) 0 0) center / 100% 1px no-repeat;
  print-color-adjust: exact;
}

.tick { width: 1px; height: 0.5rem; background: var(--muted-foreground) }
.mark { position: absolute; width: 0.75rem; height: 0.75rem; border-radius: 50%; background: var(--foreground); translate: -50% }

.band {
  position: absolute;
  height: 100%;
  border-inline: 1px solid var(--primary-text);
  background: repeating-linear-gradient(135deg, var(--primary-text) 0 1px, transparent 1px 5px);
  opacity: 0.7;
}
