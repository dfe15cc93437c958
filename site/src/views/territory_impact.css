.moving { display: flex; flex-flow: row wrap; gap: 4px 14px; min-width: 0 }
