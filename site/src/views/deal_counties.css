.deal-counties { display: grid; gap: 6px; min-width: 0 }

/* A paper may have dozens of counties, and the warning under them has to stay near. */
.ticks {
  display: grid;
  grid-template-columns: repeat(auto-fill, minmax(9.5rem, 1fr));
  gap: 2px 6px;
  max-height: clamp(6rem, 100dvh - 38rem, 16rem);
  padding: 4px 2px;
  overflow-y: auto;
  border-block: 1px solid var(--rule);

  label { display: flex; align-items: center; gap: 6px; padding: 3px 4px; border-radius: 3px; overflow-wrap: anywhere }
  input { flex: none }
  small { display: flex; flex: none; align-items: center; gap: 2px; margin-inline-start: auto; color: inherit }
  :global(svg) { width: 12px; height: 12px }
}

.clashing { color: var(--red); background: var(--red-tint) }
.tally { display: flex; align-items: center; gap: 4px }
.tally small { flex: 1 }
