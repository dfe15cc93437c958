.map-window { container-type: inline-size; max-height: var(--tallest-map, 27rem); overflow: auto; padding: 2px 0 }

/* A hexagon is 1.155 times as tall as it's wide, and its rows are 0.866 of its width apart. */
.map {
  --tile: clamp(var(--smallest-tile, 42px), 100cqw / var(--columns), var(--largest-tile, 64px));
  position: relative;
  width: calc(var(--tile) * var(--columns));
  height: calc(var(--tile) * (0.866 * var(--rows) + 0.289));
  margin-inline: auto;
}

.spot {
  position: absolute;
  left: calc(var(--tile) * var(--across) / 2);
  top: calc(var(--tile) * var(--down) * 0.866);
  /* Neighbors overlap at their corners, so only the hexagon itself takes clicks. */
  pointer-events: none;
}

.tile {
  pointer-events: auto;
  display: grid;
  place-content: center;
  gap: 1px;
  width: var(--tile);
  height: calc(var(--tile) * 1.155);
  padding: 2px;
  clip-path: polygon(50% 0, 100% 25%, 100% 75%, 50% 100%, 0 75%, 0 25%);
  scale: 0.95;
  font-size: calc(6px + var(--tile) * 0.1);
  line-height: 1.1;
  text-align: center;
  overflow-wrap: anywhere;
  transition: background-color 0.15s, color 0.15s;
}

.outside { color: var(--gray); background: var(--gray-tint) }
.served { color: #fff; background: var(--blue-fill) }
.left_out { color: var(--blue); background: var(--blue-tint) }
.waiting { color: #3d2700; background: #f0c452 }
.contested { color: #fff; background: var(--red-fill) }
.added { color: #fff; background: #25794a }
.dropped { color: var(--blue); background: var(--blue-tint); text-decoration: line-through }

.unserved { color: var(--gray); background: var(--gray-tint) }
.single { color: var(--blue); background: var(--blue-tint) }
.double { color: #10264d; background: #9dbbee }
.crowded { color: #fff; background: var(--blue-fill) }
.vacant { background: color-mix(in srgb, var(--gray-tint) 55%, transparent) }
.tile:is(.unserved, .single, .double, .crowded)[aria-pressed="true"] { color: var(--sheet); background: var(--ink) }

.tile:has(small) span { margin-bottom: 2px; font-family: var(--font-heading); font-weight: 700 }
.tile small { overflow: hidden; color: inherit; font-size: 0.66em; line-height: 1.2; text-overflow: ellipsis; white-space: nowrap }

button.tile:hover { scale: 1; filter: brightness(0.94) }

/* A clipped element has no outline, so the focus is shown on what's round it. */
.spot:has(:focus-visible) { z-index: 1; filter: drop-shadow(0 0 1px var(--ink)) drop-shadow(0 0 1px var(--ink)) drop-shadow(0 0 1px var(--ink)) }
