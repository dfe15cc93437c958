// What a change to the book, such as a redrawn territory, does to its clashes.
import ./clash { Clash, Promise, all_clashes, is_clash_among }
import ./ids { CountyId }

// A clash is `shifted` if the same two deals still clash, but not in just the same counties. Each
// is listed as it would be afterward, apart from those that have `ended`.
pub data Impact { started: List<Clash>, ended: List<Clash>, shifted: List<Clash> }

spec fn is_between_same_deals(a: Clash, b: Clash) -> Bool {
  a.older.deal == b.older.deal and a.newer.deal == b.newer.deal
}

spec fn same_deals_clash(pair: Clash, promises: [Promise]) -> Bool {
  any other: Clash {
    is_clash_among(other, promises) and is_between_same_deals(other, pair)
  }
}

spec fn is_over(pair: Clash, county: CountyId) -> Bool {
  pair.older.right.counties.has(county) and pair.newer.right.counties.has(county)
}

spec fn is_shift(was: Clash, now: Clash) -> Bool {
  is_between_same_deals(was, now)
    and any county: CountyId { is_over(was, county) != is_over(now, county) }
}

pub fn impact_of(before: [Promise], after: [Promise]) -> Impact {
  claim every pair: Clash {
    result.started.has(pair) == (is_clash_among(pair, after) and not same_deals_clash(pair, before))
  }

  claim every pair: Clash {
    result.ended.has(pair) == (is_clash_among(pair, before) and not same_deals_clash(pair, after))
  }

  claim every pair: Clash {
    result.shifted.has(pair)
      == (is_clash_among(pair, after)
        and any was: Clash { is_clash_among(was, before) and is_shift(was, pair) })
  }

  (were, will_be) = (all_clashes(before), all_clashes(after))
  Impact {
    started: missing_from(were, will_be),
    ended: missing_from(will_be, were),
    shifted: will_be.filter(pair => were.any(was => has_shifted(was, pair))),
  }
}

spec fn has_same_deals(pair: Clash, known: [Clash]) -> Bool {
  any other in known { is_between_same_deals(other, pair) }
}

fn missing_from(known: [Clash], pairs: [Clash]) -> List<Clash> {
  claim every pair: Clash {
    result.has(pair) == (pairs.has(pair) and not has_same_deals(pair, known))
  }

  pairs.filter(pair => not known.any(other => other.deals() == pair.deals()))
}

fn has_shifted(was: Clash, now: Clash) -> Bool {
  claim result == is_shift(was, now)

  was.deals() == now.deals() and (reaches_beyond(was, now) or reaches_beyond(now, was))
}

// Whether a clash is in some county that another isn't.
fn reaches_beyond(pair: Clash, other: Clash) -> Bool {
  pair.older.right.counties.any(county => {
    pair.newer.right.counties.has(county)
      and not (other.older.right.counties.has(county) and other.newer.right.counties.has(county))
  })
}

pub fn Impact.all(self) -> List<Clash> { @started + @ended + @shifted }
