.map-window { container-type: inline-size; max-height: var(--tallest-map, 27rem); overflow: auto; padding: 2px 0 }

/* A hexagon is 1.155 times as tall as it's wide. It spans two columns and four rows, and shares its
   top and bottom rows with its neighbors. The columns are equal, so if one name needs more room than
   --tile gives it, every tile grows, and the text doesn't. */
.map {
  --tile: clamp(var(--smallest-tile, 42px), 100cqw / var(--columns), var(--largest-tile, 64px));
  display: grid;
  grid-auto-columns: minmax(calc(var(--tile) / 2), 1fr);
  grid-auto-rows: 1fr;
  width: max-content;
  margin-inline: auto;
}

.spot {
  grid-column: calc(var(--across) + 1) / span 2;
  grid-row: calc(var(--down) * 3 + 1) / span 4;
  aspect-ratio: 1 / 1.155;
  min-height: 0;
  /* Neighbors overlap at their corners, so only the hexagon itself takes clicks. */
  pointer-events: none;
}

/* A map that scrolls opens on the counties that it's about. */
.first-seen {
  grid-column: calc(var(--across) + 1) / span calc(var(--wide) + 2);
  grid-row: calc(var(--down) * 3 + 1) / span calc(var(--high) * 3 + 4);
  scroll-initial-target: nearest;
}

.tile {
  pointer-events: auto;
  display: grid;
  grid-template-columns: minmax(0, 1fr);
  align-content: center;
  gap: 1px;
  width: 100%;
  height: 100%;
  padding: 2px 3px;
  clip-path: polygon(50% 0, 100% 25%, 100% 75%, 50% 100%, 0 75%, 0 25%);
  scale: 0.95;
  /* After the scaling, that's ten pixels at the least. */
  font-size: max(10.6px, 6px + var(--tile) * 0.1);
  line-height: 1.1;
  text-align: center;
  overflow-wrap: break-word;
  transition: background-color 0.15s, color 0.15s;
}

/* A name asks for the width of its longest word, up to that of ten of the widest letters. */
.tile span { width: min-content; min-width: 100%; max-width: 11em }

.outside { color: var(--gray); background: var(--gray-tint) }
.served { color: #fff; background: var(--blue-fill) }
.left_out { color: var(--blue); background: var(--blue-tint) }
.waiting { color: #3d2700; background: #f0c452 }
.contested { color: #fff; background: var(--red-fill) }
.added { color: #fff; background: #25794a }
.dropped { color: var(--blue); background: var(--blue-tint); text-decoration: line-through }

.unserved { color: var(--gray); background: var(--gray-tint) }
.single { color: var(--blue); background: var(--blue-tint) }
.double { color: #10264d; background: #9dbbee }
.crowded { color: #fff; background: var(--blue-fill) }
.vacant { background: color-mix(in srgb, var(--gray-tint) 55%, transparent) }
.tile:is(.unserved, .single, .double, .crowded)[aria-pressed="true"] { color: var(--sheet); background: var(--ink) }

.tile:has(small) span { margin-bottom: 2px; font-family: var(--font-heading); font-weight: 700 }
.tile small { contain: inline-size; overflow: hidden; color: inherit; font-size: 0.66em; line-height: 1.2; text-overflow: ellipsis; white-space: nowrap }

button.tile:hover { scale: 1; filter: brightness(0.94) }

/* A clipped element has no outline, so the focus is shown on what's round it. */
.spot:has(:focus-visible) { z-index: 1; filter: drop-shadow(0 0 1px var(--ink)) drop-shadow(0 0 1px var(--ink)) drop-shadow(0 0 1px var(--ink)) }
