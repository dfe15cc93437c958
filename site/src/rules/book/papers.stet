// Saving a paper and its territory, and deleting one.
part of book

// The territory has every county that was asked for, and no other.
spec fn is_territory(served: [CountyId], names: [Text], book: Book, before: Book) -> Bool {
  (every asked in names {
    any county in served { is_meant(county, asked, book, before) }
  })
    and every county in served {
      any asked in names { is_meant(county, asked, book, before) }
    }
}

// A paper loses a county only if that wasn't asked for, even if another has the same name.
spec fn loses_only_unasked(id: PaperId, names: [Text], book: Book, before: Book) -> Bool {
  was = before.papers.get(id) else return true
  every county in was.counties {
    book.papers[id].counties.has(county) or not names.has(before.counties[county].name)
  }
}

// Saves a paper, which is a new one if it has no id. Any county that the book lacks is added.
pub fn Book.save_paper(edit self, id: PaperId?, name: Str, counties: [Text]) -> ignorable PaperId {
  claim succeeds == (if id is some(known) { (old @papers).has(known) })
  claim if fails { identical(self, old self) }
  claim if succeeds {
    if id is none { not (old @papers).has(result) } else { result == id }
  }

  claim if succeeds { @papers.get(result)?.name == name }

  claim if succeeds {
    is_territory(@papers[result].counties, counties, self, old self)
  }

  claim if succeeds {
    every other: PaperId {
      other == result or @papers.get(other) == (old @papers).get(other)
    }
  }

  claim if succeeds { loses_only_unasked(result, counties, self, old self) }
  claim only_adds_other_counties(self, old self)
  claim every county, _ in @counties {
    (old @counties).has(county) or (succeeds and @papers[result].counties.has(county))
  }

  claim identical(@deals, old @deals) and identical(@features, old @features)

  if id is some(known) and not @papers.has(known) { fail Gone {} }
  kept = @counties_kept(id, counties)
  kept_names = Set.of(kept.map(county => @counties[county].name))
  var served = kept, index = CountyIndex(@counties)
  var plot = Plot(@tiles(), kept.map(county => @counties[county].tile))
  for at, typed in counties {
    invariant is_index_of(index, @counties)
    invariant only_adds_other_counties(self, old self)
    invariant every county in kept { served.has(county) }
    invariant every county, _ in @counties { (old @counties).has(county) or served.has(county) }
    invariant every asked in counties[..at] {
      any county in served { is_meant(county, asked, self, old self) }
    }

    invariant every county in served {
      any asked in counties { is_meant(county, asked, self, old self) }
    }

    if kept_names.has(typed) {
      prove any county in kept {
        served.has(county) and is_meant(county, typed, self, old self)
      }

      continue
    }

    spec before = self
    county = @add_county(typed, edit index, edit plot)
    prove is_meant(county, typed, self, old self)
    prove every other in served { @counties.get(other) == before.counties.get(other) }

    if not served.has(county) {
      served.push(county)
      plot.stay_near(@counties[county].tile)
    }
  }

  saved = id else PaperId(@next_id)
  if id is none { @next_id += 1 }
  @papers[saved] = Paper { name, counties: served }
  saved
}

// Those of a paper's counties that have one of these names.
fn Book.counties_kept(self, id: PaperId?, names: [Text]) -> List<CountyId> {
  paper = @papers.get(id else return []) else return []
  wanted = Set.of(names)
  paper.counties.filter(county => wanted.has(@counties[county].name))
}

// Saves a paper that the book has. If its counties change, each deal that follows it and isn't
// `moving` keeps the old ones as its own. If it had none, there's nothing to keep.
pub fn Book.redraw_paper(
  edit self,
  id: PaperId,
  name: Str,
  counties: [Text],
  moving: Moving,
  today: Date,
) {
  claim succeeds == (old @papers).has(id)
  claim if fails { identical(self, old self) }
  claim if succeeds { @papers.get(id)?.name == name }
  claim if succeeds { is_territory(@papers[id].counties, counties, self, old self) }
  claim if succeeds { loses_only_unasked(id, counties, self, old self) }
  claim every other: PaperId {
    other == id or @papers.get(other) == (old @papers).get(other)
  }

  claim only_adds_other_counties(self, old self) and identical(@features, old @features)
  claim every deal: DealId { @deals.has(deal) == (old @deals).has(deal) }
  claim every deal, was in old @deals {
    territory = (old @papers)[was.paper].counties
    stays = was.paper == id
      and was.counties is none
      and not moving.takes(was.terms, today)
      and not territory.is_empty()
      and not are_same_counties(territory, @papers[id].counties)
    if stays { is_held_to(territory, @deals[deal], was) } else { @deals[deal] == was }
  }

  // No deal that was to stay put gains or loses a county, unless it covered none.
  claim every deal, was in old @deals {
    covered = (old self).right_for(was).counties
    (was.paper == id and was.counties is none and moving.takes(was.terms, today))
      or covered.is_empty()
      or are_same_counties(@right_for(@deals[deal]).counties, covered)
  }

  before = copy (@papers.get(id) else fail Gone {}).counties
  @save_paper(id, name, counties)
  if are_same_counties(before, @papers[id].counties) { return }
  kept = as_own(before) else return
  for _, edit deal in @deals {
    if deal.paper == id and deal.counties is none and not moving.takes(deal.terms, today) {
      deal.counties = copy kept
    }
  }
}

// Whether `deal` is `was` with these as its own counties.
spec fn is_held_to(counties: [CountyId], deal: Deal, was: Deal) -> Bool {
  deal == Deal { ..was, counties: deal.counties }
    and deal.counties is some(own)
    and are_same_counties(own, counties)
}

// Its deals go with it, and nothing else does.
pub fn Book.remove_paper(edit self, id: PaperId) {
  claim every other: PaperId {
    @papers.get(other) == if other == id { none } else { (old @papers).get(other) }
  }

  claim every deal: DealId {
    was = (old @deals).get(deal)
    @deals.get(deal) == if was?.paper == id { none } else { was }
  }

  claim identical(self, Book { ..old self, papers: @papers, deals: @deals })

  @deals.retain((_, deal) => deal.paper != id)
  @papers.retain((other, _) => other != id)
}
