// Which tile each county is drawn on.
part of book

pub fn Book.tiles(self) -> List<Tile> { @counties.map((_, county) => county.tile) }

// A county that's already on the tile takes this one's old place.
pub fn Book.put_on_tile(edit self, id: CountyId, tile: Tile) {
  claim succeeds == (old @counties).has(id)
  claim if succeeds { @counties[id].tile == tile }
  claim every other: CountyId {
    @counties.get(other)?.name == (old @counties).get(other)?.name
  }

  claim identical(self, Book { ..old self, counties: @counties })

  vacated = copy (@counties.get(id) else fail Gone {}).tile
  for other, edit county in @counties {
    if other == id { county.tile = tile } else if county.tile == tile { county.tile = vacated }
  }
}

// A county that's on an earlier one's tile is put on the nearest that's free.
pub fn Book.spread_counties(edit self) {
  claim every id: CountyId { @counties.get(id)?.name == (old @counties).get(id)?.name }
  claim identical(self, Book { ..old self, counties: @counties })

  var taken = @tiles(), seen = Set<Tile>()
  for _, edit county in @counties {
    if seen.add(county.tile) { continue }
    county.tile = tiles.free_tile(taken, [county.tile])
    taken.push(county.tile)
  }
}
