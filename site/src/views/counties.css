.map-heading {
  display: flex;
  justify-content: space-between;
  align-items: center;
  gap: 16px;

  h2 { margin: 0; font-size: 1.3rem; font-style: italic }
  p { margin: 0; font-size: 0.9rem }
  label { flex: none }
}

.whole-map { --smallest-tile: 88px; --largest-tile: 136px; --tallest-map: none; display: grid; grid-template-columns: minmax(0, 1fr); gap: 12px }
