.dates { display: grid; grid-template-columns: 1fr 1fr; gap: 12px }
