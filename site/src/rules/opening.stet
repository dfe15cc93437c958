// Whether something can be sold, and from when.
import time { Date }
import ./calendar
import ./clash { Promise, Right, are_neighbors, breaks_exclusivity }
import ./ids { CountyId, FeatureId }
import ./start_day
import ./terms { Offer, Terms, shared_media }

// An offer of some features in one territory. A cell of the grid is a pitch of one feature, and a
// bundle is a pitch of several.
pub data Pitch { features: List<FeatureId>, counties: List<CountyId>, offer: Offer }

pub type Verdict = available | opens(Date) | blocked

pub fn Pitch.right(self, feature: FeatureId, start: Date) -> Right {
  claim result.feature == feature and result.counties == @counties
  claim result.terms == @offer.terms_from(start)

  Right { feature, counties: @counties, terms: @offer.terms_from(start) }
}

// Whether the whole term could be signed from this day, for every feature, and break no promise.
pub spec fn is_clear(pitch: Pitch, start: Date, promises: [Promise]) -> Bool {
  every feature in pitch.features {
    every promise in promises {
      not breaks_exclusivity(pitch.right(feature, start), promise.right)
    }
  }
}

// Whether the pitch would clash with this right if their dates met.
pub fn Pitch.competes_with(self, right: Right) -> Bool {
  claim every start: Date {
    (result and share_a_day(@offer.terms_from(start), right.terms))
      == (@features.has(right.feature) and breaks_exclusivity(@right(right.feature, start), right))
  }

  @features.has(right.feature)
    and (@offer.is_exclusive or right.terms.is_exclusive)
    and shared_media(@offer.media, right.terms.media) is not none
    and are_neighbors(@counties, right.counties)
}

fn share_a_day(a: Terms, b: Terms) -> Bool { a.first <= b.last and b.first <= a.last }

// The days from which an offer may be sold: those of its kind, from its start on.
pub spec fn may_start(offer: Offer, day: Date) -> Bool {
  day >= offer.start and offer.starts_on.allows(day)
}

// An opening is a later day that the offer may start on, is clear for the whole term, and is the
// first such day that is. A pitch is blocked only if no such day is clear.
pub spec fn is_true_verdict(verdict: Verdict, pitch: Pitch, promises: [Promise]) -> Bool {
  asked = pitch.offer.start
  match verdict {
    :available => is_clear(pitch, asked, promises)
    :opens(start) => start > asked
      and may_start(pitch.offer, start)
      and is_clear(pitch, start, promises)
      and every day: Date {
        if may_start(pitch.offer, day) and day < start { not is_clear(pitch, day, promises) }
      }
    :blocked => every day: Date {
      if may_start(pitch.offer, day) { not is_clear(pitch, day, promises) }
    }
  }
}

pub fn Pitch.verdict(self, promises: [Promise]) -> Verdict {
  claim is_true_verdict(result, self, promises)

  taken = @taken_terms(promises)
  start = first_gap(@offer, taken) else return :blocked
  if start == @offer.start { :available } else { :opens(start) }
}

// Whether the whole term, from the offer's start, would break no promise in this county.
pub spec fn is_clear_in(county: CountyId, pitch: Pitch, promises: [Promise]) -> Bool {
  is_clear(Pitch { ..pitch, counties: [county] }, pitch.offer.start, promises)
}

pub fn Pitch.clear_counties(self, promises: [Promise]) -> List<CountyId> {
  claim every county: CountyId {
    result.has(county) == (@counties.has(county) and is_clear_in(county, self, promises))
  }

  // Selling in all of them at once breaks no promise either.
  claim is_clear(Pitch { ..self, counties: result }, @offer.start, promises)

  // They're the whole territory just when the pitch is available.
  claim is_clear(self, @offer.start, promises) == every county in @counties { result.has(county) }

  wanted = @offer.terms()
  var clear = @counties
  for promise in promises {
    if share_a_day(wanted, promise.right.terms) and @competes_with(promise.right) {
      clear.retain(county => not promise.right.counties.has(county))
    }
  }

  clear
}

// Whether the promise would be broken by some start that the verdict passes over.
spec fn is_in_the_way(promise: Promise, pitch: Pitch, verdict: Verdict) -> Bool {
  any day: Date {
    may_start(pitch.offer, day)
      and (if verdict.start(pitch.offer) is some(opening) { day < opening })
      and any feature in pitch.features {
        breaks_exclusivity(pitch.right(feature, day), promise.right)
      }
  }
}

// A rival is in the way of the last start that's no later than its own last day.
proof fn a_rival_that_ends_in_the_wait_is_in_the_way(
  promise: Promise,
  pitch: Pitch,
  verdict: Verdict,
) {
  spec (offer, last) = (pitch.offer, promise.right.terms.last)

  claim if pitch.competes_with(promise.right)
      and last >= offer.start
      and (if verdict.start(offer) is some(opening) { last < opening }) {
    is_in_the_way(promise, pitch, verdict)
  }

  if last >= offer.start {
    start_day.no_date_falls_between_terms(offer.starts_on, offer.start, last, offer.months else 1)
  }
}

// The promises that explain a verdict.
pub fn Pitch.obstacles(self, verdict: Verdict, promises: [Promise]) -> List<Promise> {
  claim if is_true_verdict(verdict, self, promises) {
    every promise: Promise {
      result.has(promise) == (promises.has(promise) and is_in_the_way(promise, self, verdict))
    }
  }

  // Nothing is delayed or blocked without a promise to show for it.
  claim if is_true_verdict(verdict, self, promises) { result.is_empty() == (verdict == :available) }

  if verdict == :available { return [] }
  prove every promise in promises {
    if @competes_with(promise.right)
        and promise.right.terms.last >= @offer.start
        and (if verdict is :opens(start) { promise.right.terms.last < start }) {
      is_in_the_way(promise, self, verdict)
    }
  } by {
    a_rival_that_ends_in_the_wait_is_in_the_way(promise, self, verdict)
  }

  promises.filter(promise => {
    last = promise.right.terms.last
    is_before_opening = if verdict is :opens(start) { last < start } else { true }
    @competes_with(promise.right) and last >= @offer.start and is_before_opening
  })
}

// The day from which it can be sold.
pub fn Verdict.start(self, offer: Offer) -> Date? {
  match self {
    :available => offer.start
    :opens(start) => start
    :blocked => none
  }
}

// The page signs from `Verdict.start`, so that's the date which has to be clear.
pub proof fn the_offered_start_is_the_first_clear_one(
  pitch: Pitch,
  promises: [Promise],
  day: Date,
) {
  spec offered = pitch.verdict(promises).start(pitch.offer)

  claim if offered is some(start) {
    may_start(pitch.offer, start) and is_clear(pitch, start, promises)
  }

  claim if may_start(pitch.offer, day) and is_clear(pitch, day, promises) {
    offered is some(start) and start <= day
  }
}

// The terms that the pitch has to keep clear of. Only their dates matter from here on.
fn Pitch.taken_terms(self, promises: [Promise]) -> List<Terms> {
  claim every start: Date {
    fits(@offer, start, result) == is_clear(self, start, promises)
  }

  promises.filter(promise => @competes_with(promise.right)).map(rival => rival.right.terms)
}

spec fn fits(offer: Offer, start: Date, taken: [Terms]) -> Bool {
  every terms in taken { not share_a_day(offer.terms_from(start), terms) }
}

// The first day that the offer may start on, and have its whole term miss all of these.
fn first_gap(offer: Offer, taken: [Terms]) -> Date? {
  claim if result is some(found) { may_start(offer, found) and fits(offer, found, taken) }
  claim every day: Date {
    if may_start(offer, day) and fits(offer, day, taken) { result is some(found) and found <= day }
  }

  claim terminates

  var start = offer.start
  loop {
    decreases (9999 - start.year, 12 - start.month, 31 - start.day)
    invariant every day: Date {
      if may_start(offer, day) and day < start { not fits(offer, day, taken) }
    }

    wanted = offer.terms_from(start)
    obstacle = taken.first_where(terms => share_a_day(wanted, terms)) else return start
    start = try offer.starts_on.on_or_after(try calendar.day_after(obstacle.last))
  }
}
