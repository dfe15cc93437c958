.offer {
  display: flex;
  flex-wrap: wrap;
  align-items: center;
  gap: 8px 12px;

  h2 { margin: 0; font-size: 1.3rem; font-style: italic }
  label { display: flex; align-items: center; gap: 6px }
  select, input[type="date"] { width: auto }
  hgroup { min-width: 11.3rem }
  .term { margin: 0; font-size: 0.9rem }
}
