.grid-tools, .key { display: flex; flex-wrap: wrap; justify-content: space-between; gap: 8px 16px }
.search { flex: 0 1 18rem }
.search > :global(*) { width: 100%; min-width: 0 }
.row { --gap: 6px }
.key :global(svg) { width: 14px; height: 14px }
