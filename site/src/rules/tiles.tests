import ./book { Book }
import ./helpers { add_county_on }

test "a new county goes on a free tile beside those that it's near" {
  row = List.filled_by(5, column => Tile { column, row: 0 })
  expect free_tile([], []) == origin
  expect shoreline([origin]).size == 6
  expect free_tile(row, row[3..]) == Tile { column: 3, row: 1 }
}

// The rule for a new county's place, with nothing kept from one county to the next.
fn plain_free_tile(taken: [Tile], near: [Tile]) -> Tile {
  beside = taken.flat_map(tile => steps.filter_map(((right, down)) => tile.step(right, down)))
  anchors = if near.is_empty() { taken } else { near }
  beside.filter(tile => not taken.has(tile)).min_by(tile => anchors.sum(anchor => {
    (tile.across() - anchor.across()).pow(2) + 3 * (tile.row - anchor.row).pow(2)
  })) else origin
}

type Few = Int where 0 <= it <= 20

test "each new county goes on the free tile that's nearest to those before it in its paper" (
  spots: List<(Few, Few)>,
  numbers: List<Few>,
) {
  var book = Book()
  for at, (column, row) in spots {
    add_county_on(edit book, "Area {2 * at}", Tile { column, row })
  }

  var taken = book.tiles(), near = List<Tile>()
  known = book.counties.keys()
  paper = book.save_paper(none, "Sun", numbers.map(number => "AREA {number}"))
  for id in book.papers[paper].counties {
    tile = book.counties[id].tile
    if not known.has(id) {
      expect tile == plain_free_tile(taken, near)
      taken.push(tile)
    }

    near.push(tile)
  }
}
