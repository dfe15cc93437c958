// Merging one county into another, worked out before the person is asked about it.
import ./book { Book, is_merged, promise_for }
import ./clash { Clash, Right, breaks_exclusivity, is_clash_among }
import ./ids { CountyId, DealId }
import ./impact { impact_of }

// The county `gone` leaves the map. `started` has the clashes that `after` has and `before` hasn't.
pub type Merger {
  pub readonly gone: CountyId,
  pub readonly into: CountyId,
  pub readonly before: Book,
  pub readonly after: Book,
  pub readonly started: List<Clash>,
}

spec fn deals_clash(a: DealId, b: DealId, book: Book) -> Bool {
  book.deals.get(a) is some(one)
    and book.deals.get(b) is some(other)
    and breaks_exclusivity(book.right_for(one), book.right_for(other))
}

// Two deals clash just when a book's promises have a Clash for them.
proof fn clashes_by_id(book: Book) {
  claim every a: DealId {
    every b: DealId {
      (a < b and deals_clash(a, b, book)) == any pair: Clash {
        is_clash_among(pair, book.promises()) and pair.deals() == (a, b)
      }
    }
  }

  prove every a, one in book.deals {
    every b, other in book.deals {
      pair = Clash { older: promise_for(a, one, book), newer: promise_for(b, other, book) }
      is_clash_among(pair, book.promises()) == (a < b and deals_clash(a, b, book))
    }
  }
}

// Whether `now` covers all that `was` did, once `gone` counts as `into`.
spec fn is_carried_over(now: Right, was: Right, gone: CountyId, into: CountyId) -> Bool {
  now.feature == was.feature and now.terms == was.terms and every county in was.counties {
    now.counties.has(if county == gone { into } else { county })
  }
}

proof fn still_clash(
  a: Right,
  b: Right,
  a_now: Right,
  b_now: Right,
  gone: CountyId,
  into: CountyId,
) {
  claim if is_carried_over(a_now, a, gone, into)
      and is_carried_over(b_now, b, gone, into)
      and breaks_exclusivity(a, b) {
    breaks_exclusivity(a_now, b_now)
  }
}

proof fn merging_ends_no_clash(before: Book, after: Book, gone: CountyId, into: CountyId) {
  require gone != into and is_merged(after, before, gone, into)
  claim every a: DealId {
    every b: DealId {
      if deals_clash(a, b, before) { deals_clash(a, b, after) }
    }
  }

  prove every id, was in before.deals {
    is_carried_over(after.right_for(after.deals[id]), before.right_for(was), gone, into)
  }

  prove every a, one in before.deals {
    every b, other in before.deals {
      if deals_clash(a, b, before) { deals_clash(a, b, after) }
    }
  } by {
    still_clash(
      before.right_for(one),
      before.right_for(other),
      after.right_for(after.deals[a]),
      after.right_for(after.deals[b]),
      gone,
      into,
    )
  }
}

pub fn Merger.new(before: Book, gone: CountyId, into: CountyId) -> Merger {
  require gone != into and before.counties.has(gone) and before.counties.has(into)
  claim result.gone == gone and result.into == into and identical(result.before, before)
  claim is_merged(result.after, before, gone, into)

  // It ends no clash.
  claim every a: DealId {
    every b: DealId {
      if deals_clash(a, b, before) { deals_clash(a, b, result.after) }
    }
  }

  // The clashes that it starts are exactly those listed, each as it will then be.
  claim every a: DealId {
    every b: DealId {
      (any pair in result.started { pair.deals() == (a, b) })
        == (a < b and deals_clash(a, b, result.after) and not deals_clash(a, b, before))
    }
  }

  claim every pair in result.started { is_clash_among(pair, result.after.promises()) }

  var after = before
  after.merge_county(gone, into)
  started = impact_of(before.promises(), after.promises()).started
  proof merging_ends_no_clash(before, after, gone, into)
  proof clashes_by_id(before)
  proof clashes_by_id(after)
  Merger { gone, into, before, after, started }
}

// The county that `gone` was merged into, as far as two versions of a book can tell without their
// names. It's the only one that has been gained by the papers and deals that had `gone`.
pub fn merged_into(gone: CountyId, before: Book, after: Book) -> CountyId? {
  var gained = List<CountyId>()
  for id, was in before.papers {
    if was.counties.has(gone) and after.papers.get(id) is some(paper) {
      gained += paper.counties.filter(county => not was.counties.has(county))
    }
  }

  for id, was in before.deals {
    if was.names(gone) and after.deals.get(id)?.counties is some(own) {
      gained += own.filter(county => not was.names(county))
    }
  }

  if Set.of(gained).size == 1 { gained[0] } else { none }
}
