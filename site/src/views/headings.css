.heading {
  display: grid;
  justify-content: stretch;
  gap: 2px;
  width: 100%;
  padding: 6px 8px;
  border-radius: 4px;
  text-align: start;
  white-space: normal;
  overflow-wrap: anywhere;
  line-height: 1.2;

  strong { font: 700 1.05rem/1.15 var(--font-heading); color: var(--ink) }
  small { color: var(--muted-foreground); font-weight: 400 }
  :global(svg) { display: inline; width: 11px; height: 11px; margin-right: 3px; vertical-align: -1px }
  &:hover, &[aria-current="true"] { background: var(--blue-tint) }
}

.paper { height: 100%; align-content: space-between; text-align: center }
