// Finding a county by its name, and adding, renaming or removing one.
part of book

// The county that has just this name, letter for letter. A CountyIndex matches other spellings.
pub fn Book.county_spelled(self, name: Str) -> CountyId? {
  claim if result is some(id) { @counties.get(id)?.name == name }
  claim if result is none {
    every _, county in @counties { county.name != name }
  }

  for id, county in @counties {
    if county.name == name { return id }
  }

  none
}

// Whether a county of `book` is the one that was asked for by this name. A name that a county had
// `before` means just that county, and any other is matched by its key.
spec fn is_meant(county: CountyId, asked: Str, book: Book, before: Book) -> Bool {
  book.counties.get(county) is some(it)
    and (it.name == asked
      or (before.county_spelled(asked) is none
        and county_key(it.name) == county_key(kept_name(asked))))
}

// The counties that the book had are as they were, and none that's new is a copy of any other.
spec fn only_adds_other_counties(book: Book, before: Book) -> Bool {
  (every id, county in before.counties { book.counties.get(id) == county })
    and every id, county in book.counties {
      every other_id, other in book.counties {
        before.counties.has(id)
          or id == other_id
          or county_key(county.name) != county_key(other.name)
      }
    }
}

// Adds a county on the plot's next tile. A second copy of one would hide a clash, so if the book
// has the county that this name means, that's the result.
pub fn Book.add_county(
  edit self,
  name: Str,
  edit index: CountyIndex,
  edit plot: Plot,
) -> ignorable CountyId {
  proved require is_index_of(index, @counties)
  claim is_index_of(index, @counties)
  claim is_meant(result, name, self, old self) and only_adds_other_counties(self, old self)
  claim every id, _ in @counties { id == result or (old @counties).has(id) }
  claim identical(self, Book { ..old self, counties: @counties, next_id: @next_id })

  if index.spelled(name) is some(known) { return known }
  kept = kept_name(name)
  if index.named(kept) is some(known) { return known }
  id = CountyId(@next_id)
  @next_id += 1
  @counties[id] = County { name: kept, tile: plot.take_tile() }
  index.add(id, kept)
  id
}

// A county can't be given a name that another has.
pub data NameTaken {}

pub fn Book.rename_county(edit self, id: CountyId, name: Str) {
  spec is_taken = any other_id, other in old @counties {
    other_id != id and county_key(other.name) == county_key(kept_name(name))
  }

  claim succeeds == ((old @counties).has(id) and not is_taken)
  claim if fails { identical(self, old self) } else { @counties[id].name == kept_name(name) }
  claim every other: CountyId {
    other == id or @counties.get(other) == (old @counties).get(other)
  }

  claim identical(self, Book { ..old self, counties: @counties })

  // It never leaves the county a copy of another.
  claim if succeeds {
    every other_id, other in @counties {
      other_id == id or county_key(other.name) != county_key(@counties[id].name)
    }
  }

  key = county_key(kept_name(name))
  if @counties.any((other, it) => other != id and county_key(it.name) == key) { fail NameTaken {} }
  edit county = @counties.get(id) else fail Gone {}
  county.name = kept_name(name)
}

pub fn Book.papers_in(self, county: CountyId) -> List<PaperId> {
  @papers.keys().filter(id => @papers[id].counties.has(county))
}

// A county stays while a paper serves it or a deal names it, so this never changes what they cover.
pub fn Book.remove_county(edit self, id: CountyId) {
  spec is_served = any _, paper in old @papers { paper.counties.has(id) }
  spec is_named = any _, deal in old @deals { deal.counties is some(own) and own.has(id) }
  claim every other: CountyId {
    @counties.get(other)
      == if other == id and not is_served and not is_named {
        none
      } else {
        (old @counties).get(other)
      }
  }

  claim identical(self, Book { ..old self, counties: @counties })

  if @papers.any((_, paper) => paper.counties.has(id)) { return }
  if @deals.any((_, deal) => deal.names(id)) { return }
  @counties.retain((other, _) => other != id)
}
