.guide {
  display: grid;
  gap: 8px;
  margin: 0;
  padding: 0;

  li { display: flex; gap: 10px; margin: 0 }
  code { white-space: nowrap }
  :global(svg) { flex: none; width: 17px; height: 17px; margin-top: 2px; color: var(--blue) }
}
