// The parts of a book, with a new id in place of every id in them.
import ./book { Book, County, Deal, Feature, Paper }
import ./ids { CountyId, DealId, FeatureId, PaperId }

// Each old id, with its new one. They stay in order, so the older of two deals is still the older.
pub type NewIds { pub readonly given: Map<Int, Int> }
  claim every a, new_a in @given {
    every b, new_b in @given { (a < b) == (new_a < new_b) }
  }

// They count up from `first`, however large or far apart the old ones were.
pub fn NewIds.new(used: [Int], first: Int) -> NewIds {
  claim every id in used { result.given.has(id) }
  claim every _, id in result.given { first <= id < first + used.size }

  var given = Map<Int, Int>()
  in_order = used.sorted()
  for at, id in in_order {
    invariant every was, now in given { first <= now < first + at and in_order[now - first] == was }

    given[id] = first + at
  }

  NewIds { given }
}

// Whether `book` has all that `before` has and nothing else, apart from its ids.
pub spec fn is_renumbered(book: Book, before: Book, ids: NewIds) -> Bool {
  has_renumbered_counties(book.counties, before.counties, ids)
    and has_renumbered_features(book.features, before.features, ids)
    and has_renumbered_papers(book.papers, before.papers, ids)
    and has_renumbered_deals(book.deals, before.deals, ids)
}

spec fn has_renumbered_counties(
  now: Map<CountyId, County>,
  before: Map<CountyId, County>,
  ids: NewIds,
) -> Bool {
  (every was, original in before {
    any id, it in now { ids.given.get(Int(was)) == Int(id) and it == original }
  })
    and every id, it in now {
      any was, original in before { ids.given.get(Int(was)) == Int(id) and it == original }
    }
}

pub fn counties(before: Map<CountyId, County>, ids: NewIds) -> Map<CountyId, County> {
  claim has_renumbered_counties(result, before, ids)

  var now = Map<CountyId, County>()
  for id, it in before { now[CountyId(ids.given[Int(id)])] = it }
  now
}

spec fn has_renumbered_features(
  now: Map<FeatureId, Feature>,
  before: Map<FeatureId, Feature>,
  ids: NewIds,
) -> Bool {
  (every was, original in before {
    any id, it in now { ids.given.get(Int(was)) == Int(id) and it == original }
  })
    and every id, it in now {
      any was, original in before { ids.given.get(Int(was)) == Int(id) and it == original }
    }
}

pub fn features(before: Map<FeatureId, Feature>, ids: NewIds) -> Map<FeatureId, Feature> {
  claim has_renumbered_features(result, before, ids)

  var now = Map<FeatureId, Feature>()
  for id, it in before { now[FeatureId(ids.given[Int(id)])] = it }
  now
}

spec fn has_renumbered_papers(
  now: Map<PaperId, Paper>,
  before: Map<PaperId, Paper>,
  ids: NewIds,
) -> Bool {
  (every was, original in before {
    any id, it in now {
      ids.given.get(Int(was)) == Int(id) and is_renumbered_paper(it, original, ids)
    }
  })
    and every id, it in now {
      any was, original in before {
        ids.given.get(Int(was)) == Int(id) and is_renumbered_paper(it, original, ids)
      }
    }
}

pub fn papers(before: Map<PaperId, Paper>, ids: NewIds) -> Map<PaperId, Paper> {
  claim has_renumbered_papers(result, before, ids)

  var now = Map<PaperId, Paper>()
  for id, it in before { now[PaperId(ids.given[Int(id)])] = paper(it, ids) }
  now
}

spec fn is_renumbered_paper(now: Paper, before: Paper, ids: NewIds) -> Bool {
  now.name == before.name and is_renumbered_list(now.counties, before.counties, ids)
}

spec fn is_renumbered_list(now: [CountyId], before: [CountyId], ids: NewIds) -> Bool {
  (every was in before {
    any id in now { ids.given.get(Int(was)) == Int(id) }
  })
    and every id in now {
      any was in before { ids.given.get(Int(was)) == Int(id) }
    }
}

fn renumbered_list(before: [CountyId], ids: NewIds) -> List<CountyId> {
  claim is_renumbered_list(result, before, ids)

  before.map(id => CountyId(ids.given[Int(id)]))
}

fn paper(before: Paper, ids: NewIds) -> Paper {
  claim is_renumbered_paper(result, before, ids)

  Paper { ..before, counties: renumbered_list(before.counties, ids) }
}

spec fn has_renumbered_deals(
  now: Map<DealId, Deal>,
  before: Map<DealId, Deal>,
  ids: NewIds,
) -> Bool {
  (every was, original in before {
    any id, it in now {
      ids.given.get(Int(was)) == Int(id) and is_renumbered_deal(it, original, ids)
    }
  })
    and every id, it in now {
      any was, original in before {
        ids.given.get(Int(was)) == Int(id) and is_renumbered_deal(it, original, ids)
      }
    }
}

pub fn deals(before: Map<DealId, Deal>, ids: NewIds) -> Map<DealId, Deal> {
  claim has_renumbered_deals(result, before, ids)

  var now = Map<DealId, Deal>()
  for id, it in before { now[DealId(ids.given[Int(id)])] = deal(it, ids) }
  now
}

spec fn is_renumbered_deal(now: Deal, before: Deal, ids: NewIds) -> Bool {
  now.terms == before.terms
    and ids.given.get(Int(before.feature)) == Int(now.feature)
    and ids.given.get(Int(before.paper)) == Int(now.paper)
    and if before.counties is some(own) {
      now.counties is some(renumbered) and is_renumbered_list(renumbered, own, ids)
    } else {
      now.counties is none
    }
}

fn deal(before: Deal, ids: NewIds) -> Deal {
  claim is_renumbered_deal(result, before, ids)

  Deal {
    ..before,
    feature: FeatureId(ids.given[Int(before.feature)]),
    paper: PaperId(ids.given[Int(before.paper)]),
    counties: if before.counties is some(own) { renumbered_list(own, ids) } else { none },
  }
}
