.grid-tools { display: flex; flex-wrap: wrap; align-items: center; gap: 8px 16px }
.search { width: 11.5rem }
.search > :global(*) { width: 100%; min-width: 0 }
.row { --gap: 6px; margin-inline-start: auto }
