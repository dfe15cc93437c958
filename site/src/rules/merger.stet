// Merging one county into another, worked out before the person is asked about it.
import ./book { Book, is_merged }
import ./clash { Clash, breaks_exclusivity, is_clash_among }
import ./ids { CountyId, DealId }
import ./impact { impact_of }

// The county `gone` leaves the map. `started` has the clashes that `after` has and `before` hasn't.
pub type Merger {
  pub readonly gone: CountyId,
  pub readonly into: CountyId,
  pub readonly before: Book,
  pub readonly after: Book,
  pub readonly started: List<Clash>,
}

spec fn deals_clash(a: DealId, b: DealId, book: Book) -> Bool {
  book.deals.get(a) is some(one)
    and book.deals.get(b) is some(other)
    and breaks_exclusivity(book.right_for(one), book.right_for(other))
}

// Two deals clash just when a book's promises have a Clash for them.
proof fn clashes_by_id(book: Book) {
  claim every a: DealId {
    every b: DealId {
      (a < b and deals_clash(a, b, book)) == any pair: Clash {
        is_clash_among(pair, book.promises()) and pair.deals() == (a, b)
      }
    }
  }

  prove every a, one in book.deals {
    every b, other in book.deals {
      pair = Clash { older: book.promise_for(a, one), newer: book.promise_for(b, other) }
      is_clash_among(pair, book.promises()) == (a < b and deals_clash(a, b, book))
    }
  }
}

pub fn Merger.new(before: Book, gone: CountyId, into: CountyId) -> Merger {
  require gone != into and before.counties.has(gone) and before.counties.has(into)
  claim result.gone == gone and result.into == into and identical(result.before, before)
  claim is_merged(result.after, before, gone, into)

  // It ends no clash.
  claim every a: DealId {
    every b: DealId {
      if deals_clash(a, b, before) { deals_clash(a, b, result.after) }
    }
  }

  // The clashes that it starts are exactly those listed, each as it will then be.
  claim every a: DealId {
    every b: DealId {
      (any pair in result.started { pair.deals() == (a, b) })
        == (a < b and deals_clash(a, b, result.after) and not deals_clash(a, b, before))
    }
  }

  claim every pair in result.started { is_clash_among(pair, result.after.promises()) }

  var after = before
  after.merge_county(gone, into)
  started = impact_of(before.promises(), after.promises()).started
  proof clashes_by_id(before)
  proof clashes_by_id(after)
  Merger { gone, into, before, after, started }
}

// The county that `gone` was merged into, as far as two versions of a book can tell. It has the
// same name, or else it's the only county that has been gained by the papers and deals that had it.
pub fn merged_into(gone: CountyId, before: Book, after: Book) -> CountyId? {
  if after.county_named(before.counties[gone].name) is some(twin) { return twin }
  var gained = List<CountyId>()
  for id, was in before.papers {
    if was.counties.has(gone) and after.papers.get(id) is some(paper) {
      gained += paper.counties.filter(county => not was.counties.has(county))
    }
  }

  for id, was in before.deals {
    if was.names(gone) and after.deals.get(id)?.counties is some(own) {
      gained += own.filter(county => not was.names(county))
    }
  }

  if Set.of(gained).size == 1 { gained[0] } else { none }
}

// Some counties of `before`, as they are `after`. One that has gone without a trace is left out.
pub fn counties_now(counties: [CountyId], before: Book, after: Book) -> List<CountyId> {
  counties.filter_map(id => if after.counties.has(id) {
    id
  } else {
    merged_into(id, before, after)
  })
}
