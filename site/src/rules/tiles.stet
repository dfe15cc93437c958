// Counties are drawn as hexagons. Where they sit is only a picture, and no rule depends on it.

pub type Coordinate = Int where -1000 <= it <= 1000

// Each row is half a tile to the right of the one above, so `column` runs along a slant.
pub data Tile { column: Coordinate, row: Coordinate }

const origin = Tile { column: 0, row: 0 }
const steps = [(1, 0), (0, 1), (-1, 1), (-1, 0), (0, -1), (1, -1)]

// The distance of the tile's middle from the origin's, in half tiles.
pub fn Tile.across(self) -> Int { 2 * @column + @row }

fn Tile.step(self, right: Int, down: Int) -> Tile? {
  Tile { column: try Coordinate.of(@column + right), row: try Coordinate.of(@row + down) }
}

fn Tile.distance_squared(self, other: Tile) -> Int {
  (@across() - other.across()).pow(2) + 3 * (@row - other.row).pow(2)
}

// The free tiles that touch a taken one.
pub fn shoreline(taken: [Tile]) -> List<Tile> {
  var seen = Set.of(taken), free = List<Tile>()
  for tile in taken {
    for (right, down) in steps {
      if tile.step(right, down) is some(next) and seen.add(next) { free.push(next) }
    }
  }

  free
}

// The free tile that's closest to all of `near`, or to the middle of the map if that's empty.
pub fn free_tile(taken: [Tile], near: [Tile]) -> Tile {
  anchors = if near.is_empty() { taken } else { near }
  shoreline(taken).min_by(tile => anchors.sum(anchor => tile.distance_squared(anchor))) else origin
}

// The edges of some tiles, with `left` and `right` in half tiles.
pub data Frame { left: Int, right: Int, top: Int, bottom: Int }

pub fn frame_of(tiles: [Tile]) -> Frame? {
  (acrosses, rows) = (tiles.map(tile => tile.across()), tiles.map(tile => tile.row))
  Frame {
    left: try acrosses.min(),
    right: try acrosses.max(),
    top: try rows.min(),
    bottom: try rows.max(),
  }
}

// The frame's width and height, in tiles.
pub fn Frame.columns(self) -> F64 { F64(@right - @left + 2) / 2.0 }

pub fn Frame.rows(self) -> Int { @bottom - @top + 1 }

pub fn Frame.is_near(self, tile: Tile) -> Bool {
  @left - 4 <= tile.across() <= @right + 4 and @top - 2 <= tile.row <= @bottom + 2
}

test "a new county goes on a free tile beside those that it's near" {
  row = List.filled_by(5, column => Tile { column, row: 0 })
  expect free_tile([], []) == origin
  expect shoreline([origin]).size == 6
  expect free_tile(row, row[3..]) == Tile { column: 3, row: 1 }
}
