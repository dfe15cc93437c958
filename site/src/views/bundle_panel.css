.checklist {
  display: grid;
  flex: none;
  gap: 1px;
  max-height: 38dvh;
  padding: 2px;
  overflow-y: auto;

  > div { display: flex; align-items: center; gap: 6px }
  label { flex: 1; min-width: 0; overflow-wrap: anywhere }
}

.tag { min-width: 8.6rem; padding: 2px 6px; border-radius: 3px; text-align: center; white-space: nowrap }
.verdict { flex-basis: 100% }
