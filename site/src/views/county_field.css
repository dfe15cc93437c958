.county-field {
  display: flex;
  flex-wrap: wrap;
  gap: 4px;
  padding: 3px;
  border: 1px solid var(--muted-foreground);
  border-radius: var(--radius);

  &:has(:global(input):focus) { outline: 2px solid var(--blue); outline-offset: -1px }
  ul { display: contents }
  li { display: flex; max-width: 100%; margin: 0; border-radius: 3px; background: var(--gray-tint) }
  li button { padding: 2px 0 2px 8px; font-size: 0.92rem; flex-shrink: 1; overflow-wrap: anywhere }
  li .drop { display: grid; place-content: center; flex: none; width: 24px; padding: 0 }
  :global(svg) { width: 12px; height: 12px }
  :global(input) { flex: 1 7rem; width: 0; height: 24px; min-height: 0; padding: 0 6px; border: 0; outline: 0; box-shadow: none; background: none }
}

/* This leaves room for the panel's footer. */
.refusal { scroll-margin-bottom: 6rem }
