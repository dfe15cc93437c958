// What a change to the book, such as a redrawn territory, does to its clashes.
import ./clash { Clash, Promise, all_clashes, is_clash_among }

// A clash is `shifted` if the same two deals still clash, but not over just the same ground. Each
// is listed as it would be afterward, apart from those that have `ended`.
pub data Impact { started: List<Clash>, ended: List<Clash>, shifted: List<Clash> }

spec fn same_deals_clash(pair: Clash, promises: [Promise]) -> Bool {
  any other: Clash {
    is_clash_among(other, promises) and other.deals() == pair.deals()
  }
}

pub fn impact_of(before: [Promise], after: [Promise]) -> Impact {
  claim every pair: Clash {
    result.started.has(pair) == (is_clash_among(pair, after) and not same_deals_clash(pair, before))
  }

  claim every pair: Clash {
    result.ended.has(pair) == (is_clash_among(pair, before) and not same_deals_clash(pair, after))
  }

  (were, will_be) = (all_clashes(before), all_clashes(after))
  proof lists_agree(were, before)
  proof lists_agree(will_be, after)
  Impact {
    started: missing_from(were, will_be),
    ended: missing_from(will_be, were),
    shifted: will_be.filter(pair => were.any(was => has_shifted(was, pair))),
  }
}

spec fn has_same_deals(pair: Clash, known: [Clash]) -> Bool {
  any other in known { other.deals() == pair.deals() }
}

// Looking in a complete list of clashes is as good as asking the rule.
proof fn lists_agree(known: [Clash], promises: [Promise]) {
  require every pair: Clash { known.has(pair) == is_clash_among(pair, promises) }
  claim every pair: Clash {
    has_same_deals(pair, known) == same_deals_clash(pair, promises)
  }
}

fn missing_from(known: [Clash], pairs: [Clash]) -> List<Clash> {
  claim every pair: Clash {
    result.has(pair) == (pairs.has(pair) and not has_same_deals(pair, known))
  }

  pairs.filter(pair => not known.any(other => other.deals() == pair.deals()))
}

fn has_shifted(was: Clash, now: Clash) -> Bool {
  was.deals() == now.deals()
    and was.contested().counties.sorted() != now.contested().counties.sorted()
}

pub fn Impact.all(self) -> List<Clash> { @started + @ended + @shifted }
