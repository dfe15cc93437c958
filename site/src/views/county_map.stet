// Counties drawn as a map of hexagons.
import ../rules/book { Book }
import ../rules/ids { CountyId }
import ../rules/tiles { Tile, frame_of }

// The colors of a map, with their words in its key.
pub table Tint | label: Str {
  outside      | ""
  served       | "Its counties"
  left_out     | "Its paper’s other counties"
  waiting      | "Shared with a deal in the way"
  added        | "Added"
  dropped      | "Dropped"
  contested    | "In a clash"
  unserved     | "No paper"
  single       | "One paper"
  double       | "Two papers"
  crowded      | "Three or more"
  vacant       | ""
}

pub data Patch {
  key tile: Tile,
  name: Text,
  tint: Tint,
  details: List<Text> = [],
  is_pressed: Bool = false,
}

// A panel has room for a map of this size.
const columns_that_fit = 8.0
const rows_that_fit = 7

// The counties to draw beside a territory. That's all of them, unless the map is too large.
pub fn patches_around(
  book: Book,
  territory: [CountyId],
  tint_of: fn(CountyId) -> Tint,
) -> List<Patch> {
  var patches = book.counties.map((id, county) => Patch {
    tile: county.tile,
    name: county.name,
    tint: tint_of(id),
  })

  whole = frame_of(book.tiles()) else return []
  fits = whole.columns() <= columns_that_fit and whole.rows() <= rows_that_fit
  if not fits and frame_of(territory.map(id => book.counties[id].tile)) is some(focus) {
    patches.retain(patch => focus.is_near(patch.tile))
  }

  patches
}

// If it `can_pick`, each county is a button.
pub view CountyMap(patches: [Patch], can_pick: Bool = false, on.pick: Patch) {
  frame = frame_of(patches.map(patch => patch.tile)) else return
  tinted_frame = frame_of(patches.filter(patch => patch.tint != :outside).map(patch => patch.tile))

  <div class="map-window">
    <div class="map" style.--columns={frame.columns()}>
      for patch in patches {
        <div
          class="spot"
          style.--across={patch.tile.across() - frame.left}
          style.--down={patch.tile.row - frame.top}
        >
          if can_pick {
            <button
              type="button"
              class="plain tile {patch.tint.name}"
              aria-label={if patch.tint == :vacant { "Empty space" } else { none }}
              aria-pressed={patch.is_pressed}
              on.click={on.pick(patch)}
            >
              <span>{patch.name}</span>
              for at, detail in patch.details key at { <small>{detail}</small> }
            </button>
          } else {
            <div class="tile {patch.tint.name}"><span>{patch.name}</span></div>
          }
        </div>
      }
      if tinted_frame is some(tinted) {
        <div
          class="first-seen"
          style.--across={tinted.left - frame.left}
          style.--down={tinted.top - frame.top}
          style.--wide={tinted.right - tinted.left}
          style.--high={tinted.bottom - tinted.top}
        ></div>
      }
    </div>
  </div>
  <ul class="legend">
    for tint in Tint.all if not tint.label.is_empty() and patches.any(patch => patch.tint == tint) {
      <li><span class="swatch {tint.name}"></span>{tint.label}</li>
    }
  </ul>
}
