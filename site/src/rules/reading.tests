import ./sketches { Sketch, contents }
import ./tiles { Tile }

// With so few tiles, they're often shared. One is in the map's far corner.
const spots = [
  Tile { column: 0, row: 0 },
  Tile { column: 1, row: 0 },
  Tile { column: 1000, row: 1000 },
]

test "every county that's read has a tile to itself, and the first on a tile stays there" (
  sketch: Sketch,
  placings: [u8; 5],
) {
  var saved = sketch.saved()
  for at, id in saved.counties.keys() {
    saved.counties[id].tile = spots[Int(placings[at]) % spots.size]
  }

  found = read_book(saved.text()) else panic("nothing in it is missing")
  expect Set.of(found.tiles()).size == found.counties.size
  expect contents(found) == contents(saved.book())
  asked = saved.book().tiles()
  for at, tile in asked {
    if not asked[..at].has(tile) { expect found.tiles()[at] == tile }
  }
}
