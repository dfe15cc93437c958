.grid-tools { display: flex; flex-wrap: wrap; align-items: center; gap: 8px 20px }

.heading {
  display: grid;
  padding: 6px 8px;
  text-align: start;
  white-space: normal;
  overflow-wrap: anywhere;
  line-height: 1.2;

  strong { font: 700 1.05rem/1.15 var(--font-heading); color: var(--ink) }
  small { color: var(--muted-foreground); font-weight: 400 }
}

th .heading { text-align: center }
