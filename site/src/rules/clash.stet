// When two deals clash, and where.
import time { Date }
import ./ids { CountyId, DealId, FeatureId, PaperId }
import ./own_counties { OwnCounties, as_own }
import ./terms { Media, Medium, Terms, includes, shared_media }

// The right to run one feature in some counties. It may be signed, or only proposed.
pub data Right { feature: FeatureId, counties: List<CountyId>, terms: Terms }

// A signed deal, with the counties that it covers. Those are its paper's, unless it has its own.
pub data Promise { key deal: DealId, paper: PaperId, right: Right, has_own_counties: Bool }

pub fn Promise.own_counties(self) -> OwnCounties? {
  if @has_own_counties { as_own(@right.counties) } else { none }
}

pub spec fn covers(right: Right, county: CountyId, medium: Medium, date: Date) -> Bool {
  right.counties.has(county)
    and includes(right.terms.media, medium)
    and right.terms.first <= date <= right.terms.last
}

// The rule, as the brief words it: two deals clash exactly when they share a feature, county,
// medium and date, and at least one is exclusive.
pub spec fn breaks_exclusivity(a: Right, b: Right) -> Bool {
  a.feature == b.feature
    and (a.terms.is_exclusive or b.terms.is_exclusive)
    and any county: CountyId {
      any medium: Medium {
        any date: Date {
          covers(a, county, medium, date) and covers(b, county, medium, date)
        }
      }
    }
}

pub fn clashes(a: Right, b: Right) -> Bool {
  claim result == breaks_exclusivity(a, b)

  a.feature == b.feature
    and (a.terms.is_exclusive or b.terms.is_exclusive)
    and a.terms.first <= b.terms.last
    and b.terms.first <= a.terms.last
    and shared_media(a.terms.media, b.terms.media) is not none
    and are_neighbors(a.counties, b.counties)
}

pub fn are_neighbors(a: [CountyId], b: [CountyId]) -> Bool {
  claim result == any county in a { b.has(county) }

  if a.size < b.size { has_any_of(b, a) } else { has_any_of(a, b) }
}

// A territory's ids are mostly close together, so their range rules out most of a national list.
fn has_any_of(many: [CountyId], few: [CountyId]) -> Bool {
  claim result == any county in many { few.has(county) }

  (some(low), some(high)) = (few.min(), few.max()) else return false
  many.any(county => low <= county <= high and few.has(county))
}

// The counties, media and dates that two rights both cover.
pub data Overlap { counties: List<CountyId>, media: Media, first: Date, last: Date }

spec fn is_what_both_cover(shared: Overlap, a: Right, b: Right) -> Bool {
  every county: CountyId {
    every medium: Medium {
      every date: Date {
        (covers(a, county, medium, date) and covers(b, county, medium, date))
          == (shared.counties.has(county)
            and includes(shared.media, medium)
            and shared.first <= date <= shared.last)
      }
    }
  }
}

pub fn overlap(a: Right, b: Right) -> Overlap {
  require clashes(a, b)
  claim is_what_both_cover(result, a, b)

  Overlap {
    counties: a.counties.filter(county => b.counties.has(county)),
    media: shared_media(a.terms.media, b.terms.media)
      else panic("rights that clash share a medium"),
    first: max(a.terms.first, b.terms.first),
    last: min(a.terms.last, b.terms.last),
  }
}

// The promises that would be broken by granting this right.
pub fn broken_by(right: Right, promises: [Promise]) -> List<Promise> {
  claim every promise: Promise {
    result.has(promise) == (promises.has(promise) and breaks_exclusivity(right, promise.right))
  }

  promises.filter(promise => clashes(right, promise.right))
}

// Those of a right's counties in which granting it would break a promise.
pub fn clashing_counties(right: Right, promises: [Promise]) -> List<CountyId> {
  claim every county: CountyId {
    result.has(county)
      == (right.counties.has(county) and any promise in promises {
        breaks_exclusivity(Right { ..right, counties: [county] }, promise.right)
      })
  }

  broken = broken_by(right, promises)
  right.counties.filter(county => broken.any(promise => promise.right.counties.has(county)))
}

// Two deals that clash. `older` is the one that was entered first.
pub data Clash { older: Promise, newer: Promise }

pub fn Clash.deals(self) -> (DealId, DealId) { (@older.deal, @newer.deal) }

pub fn Clash.contested(self) -> Overlap {
  claim is_what_both_cover(result, @older.right, @newer.right)

  overlap(@older.right, @newer.right)
}

pub spec fn is_clash_among(pair: Clash, promises: [Promise]) -> Bool {
  promises.has(pair.older)
    and promises.has(pair.newer)
    and pair.older.deal < pair.newer.deal
    and breaks_exclusivity(pair.older.right, pair.newer.right)
}

pub fn all_clashes(promises: [Promise]) -> List<Clash> {
  claim every pair: Clash { result.has(pair) == is_clash_among(pair, promises) }

  promises.flat_map(older => clashes_with_newer(older, promises))
}

fn clashes_with_newer(older: Promise, promises: [Promise]) -> List<Clash> {
  promises
    .filter(newer => older.deal < newer.deal and clashes(older.right, newer.right))
    .map(newer => Clash { older, newer })
}
