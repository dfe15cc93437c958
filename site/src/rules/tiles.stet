// Counties are drawn as hexagons. Where they sit is only a picture, and no rule depends on it.

pub type Coordinate = Int where -1000 <= it <= 1000

// Each row is half a tile to the right of the one above, so `column` runs along a slant.
pub data Tile { column: Coordinate, row: Coordinate }

const origin = Tile { column: 0, row: 0 }
const steps = [(1, 0), (0, 1), (-1, 1), (-1, 0), (0, -1), (1, -1)]

// The distance of the tile's middle from the origin's, in half tiles.
pub fn Tile.across(self) -> Int { 2 * @column + @row }

fn Tile.step(self, right: Int, down: Int) -> Tile? {
  Tile { column: try Coordinate.of(@column + right), row: try Coordinate.of(@row + down) }
}

// The free tiles that touch a taken one.
pub fn shoreline(taken: [Tile]) -> List<Tile> {
  var seen = Set.of(taken), free = List<Tile>()
  for tile in taken { add_unseen_neighbors(tile, edit seen, edit free) }
  free
}

fn add_unseen_neighbors(tile: Tile, edit seen: Set<Tile>, edit free: List<Tile>) {
  for (right, down) in steps {
    if tile.step(right, down) is some(next) and seen.add(next) { free.push(next) }
  }
}

// The number of some tiles, and the sums of their positions.
data Cluster { count: Int = 0, across: Int = 0, row: Int = 0 }

fn Cluster.of(tiles: [Tile]) -> Cluster {
  Cluster { count: tiles.size, across: tiles.sum(it => it.across()), row: tiles.sum(it => it.row) }
}

// The sum of the squares of a tile's distances from them, less a part that's the same for any tile.
fn Cluster.remoteness(self, tile: Tile) -> Int {
  across = tile.across()
  across * (@count * across - 2 * @across) + 3 * tile.row * (@count * tile.row - 2 * @row)
}

// Finds room for one new county after another, without going over the whole map for each.
pub type Plot { seen: Set<Tile>, free: List<Tile>, whole: Cluster, near: Cluster }

pub fn Plot.new(taken: [Tile], near: [Tile]) -> Plot {
  free = shoreline(taken)
  Plot { seen: Set.of(taken + free), free, whole: Cluster.of(taken), near: Cluster.of(near) }
}

// A plot whose next tile is this one.
pub fn Plot.at(tile: Tile) -> Plot {
  Plot { seen: Set.of([tile]), free: [tile], whole: Cluster {}, near: Cluster {} }
}

pub fn Plot.stay_near(edit self, tile: Tile) {
  @near.count += 1
  @near.across += tile.across()
  @near.row += tile.row
}

// Takes the free tile that's closest to all of `near`, or to the middle of the map if that's empty.
pub fn Plot.take_tile(edit self) -> Tile {
  anchors = if @near.count == 0 { @whole } else { @near }
  tile = @free.min_by(it => anchors.remoteness(it)) else origin
  @free.retain(other => other != tile)
  _ = @seen.add(tile)
  add_unseen_neighbors(tile, edit @seen, edit @free)
  tile
}

pub fn free_tile(taken: [Tile], near: [Tile]) -> Tile {
  var plot = Plot(taken, near)
  plot.take_tile()
}

// The edges of some tiles, with `left` and `right` in half tiles.
pub data Frame { left: Int, right: Int, top: Int, bottom: Int }

pub fn frame_of(tiles: [Tile]) -> Frame? {
  (acrosses, rows) = (tiles.map(tile => tile.across()), tiles.map(tile => tile.row))
  Frame {
    left: try acrosses.min(),
    right: try acrosses.max(),
    top: try rows.min(),
    bottom: try rows.max(),
  }
}

// The frame's width and height, in tiles.
pub fn Frame.columns(self) -> F64 { F64(@right - @left + 2) / 2.0 }

pub fn Frame.rows(self) -> Int { @bottom - @top + 1 }

pub fn Frame.is_near(self, tile: Tile) -> Bool {
  @left - 4 <= tile.across() <= @right + 4 and @top - 2 <= tile.row <= @bottom + 2
}
