.buyer { display: flex; align-items: center; gap: 10px; white-space: nowrap }
.buyer select { flex: 1; min-width: 0 }

/* It leaves room for the rest of the panel, down to the first broken promise, and for the footer.
   That room is kept before anything is ticked, so that no box moves from under the pointer. */
.checklist {
  display: grid;
  flex: none;
  gap: 1px;
  max-height: clamp(5rem, 100dvh - 35.75rem, 38dvh);
  padding: 2px;
  overflow-y: auto;
  border-block: 1px solid var(--rule);

  > div { display: flex; align-items: center; gap: 6px }
  label { flex: 1; min-width: 0; overflow-wrap: anywhere }
}

.tag { min-width: 8.6rem; padding: 2px 6px; border-radius: 3px; text-align: center; white-space: nowrap }
.verdict { flex-basis: 100% }
.headline { display: flex; justify-content: space-between; align-items: baseline; gap: 8px; white-space: nowrap }
