// The parts of a book, with `by` added to every id in them.
import ./book { Book, County, Deal, Feature, Paper }
import ./ids { CountyId, DealId, FeatureId, PaperId }

// Whether `book` has all that `before` has and nothing else, apart from that.
pub spec fn is_renumbered(book: Book, before: Book, by: Int) -> Bool {
  has_moved_counties(book.counties, before.counties, by)
    and has_moved_features(book.features, before.features, by)
    and has_moved_papers(book.papers, before.papers, by)
    and has_moved_deals(book.deals, before.deals, by)
}

spec fn has_moved_counties(
  now: Map<CountyId, County>,
  before: Map<CountyId, County>,
  by: Int,
) -> Bool {
  (every was, original in before {
    any id, it in now { Int(id) == Int(was) + by and it == original }
  })
    and every id, it in now {
      any was, original in before { Int(id) == Int(was) + by and it == original }
    }
}

pub fn counties(before: Map<CountyId, County>, by: Int) -> Map<CountyId, County> {
  claim has_moved_counties(result, before, by)

  var now = Map<CountyId, County>()
  for id, it in before { now[CountyId(Int(id) + by)] = it }
  now
}

spec fn has_moved_features(
  now: Map<FeatureId, Feature>,
  before: Map<FeatureId, Feature>,
  by: Int,
) -> Bool {
  (every was, original in before {
    any id, it in now { Int(id) == Int(was) + by and it == original }
  })
    and every id, it in now {
      any was, original in before { Int(id) == Int(was) + by and it == original }
    }
}

pub fn features(before: Map<FeatureId, Feature>, by: Int) -> Map<FeatureId, Feature> {
  claim has_moved_features(result, before, by)

  var now = Map<FeatureId, Feature>()
  for id, it in before { now[FeatureId(Int(id) + by)] = it }
  now
}

spec fn has_moved_papers(now: Map<PaperId, Paper>, before: Map<PaperId, Paper>, by: Int) -> Bool {
  (every was, original in before {
    any id, it in now {
      Int(id) == Int(was) + by and is_moved_paper(it, original, by)
    }
  })
    and every id, it in now {
      any was, original in before {
        Int(id) == Int(was) + by and is_moved_paper(it, original, by)
      }
    }
}

pub fn papers(before: Map<PaperId, Paper>, by: Int) -> Map<PaperId, Paper> {
  claim has_moved_papers(result, before, by)

  var now = Map<PaperId, Paper>()
  for id, it in before { now[PaperId(Int(id) + by)] = paper(it, by) }
  now
}

spec fn is_moved_paper(now: Paper, before: Paper, by: Int) -> Bool {
  now.name == before.name
    and (every was in before.counties {
      any id in now.counties { Int(id) == Int(was) + by }
    })
    and every id in now.counties {
      any was in before.counties { Int(id) == Int(was) + by }
    }
}

fn paper(before: Paper, by: Int) -> Paper {
  claim is_moved_paper(result, before, by)

  Paper { ..before, counties: before.counties.map(id => CountyId(Int(id) + by)) }
}

spec fn has_moved_deals(now: Map<DealId, Deal>, before: Map<DealId, Deal>, by: Int) -> Bool {
  (every was, original in before {
    any id, it in now { Int(id) == Int(was) + by and is_moved_deal(it, original, by) }
  })
    and every id, it in now {
      any was, original in before { Int(id) == Int(was) + by and is_moved_deal(it, original, by) }
    }
}

pub fn deals(before: Map<DealId, Deal>, by: Int) -> Map<DealId, Deal> {
  claim has_moved_deals(result, before, by)

  var now = Map<DealId, Deal>()
  for id, it in before { now[DealId(Int(id) + by)] = deal(it, by) }
  now
}

spec fn is_moved_deal(now: Deal, before: Deal, by: Int) -> Bool {
  now.terms == before.terms
    and Int(now.feature) == Int(before.feature) + by
    and Int(now.paper) == Int(before.paper) + by
}

fn deal(before: Deal, by: Int) -> Deal {
  Deal {
    ..before,
    feature: FeatureId(Int(before.feature) + by),
    paper: PaperId(Int(before.paper) + by),
  }
}
