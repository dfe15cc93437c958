// Selling several features to one paper, all on the same terms.
import time { Date }
import ./book {
  Book, Deal, Gone, are_on_map, check_years, differ_only_in_deals, has_likely_years, promise_for,
}
import ./clash { Promise, breaks_exclusivity, clashes }
import ./ids { CountyId, FeatureId, PaperId }
import ./opening { Pitch, is_clear, is_clear_in }
import ./own_counties { OwnCounties, as_own }
import ./terms { Offer }

// With no `counties`, it's for the paper's whole territory, and its deals follow the paper.
pub data Bundle {
  paper: PaperId,
  features: List<FeatureId>,
  offer: Offer,
  counties: OwnCounties? = none,
}

pub fn Bundle.pitch(self, book: Book) -> Pitch {
  claim result.features == @features and result.offer == @offer
  claim result.counties == (@counties else book.papers[@paper].counties)

  counties = @counties else book.papers[@paper].counties
  Pitch { features: @features, counties, offer: @offer }
}

// The same bundle in just the counties that are clear for all its features, if any are.
pub fn Bundle.where_clear(self, book: Book, promises: [Promise]) -> Bundle? {
  spec whole = @pitch(book)
  claim every county: CountyId {
    (result is some(part) and part.counties is some(own) and own.has(county))
      == (whole.counties.has(county) and is_clear_in(county, whole, promises))
  }

  claim if result is some(part) {
    part == Bundle { ..self, counties: part.counties }
      and part.counties is not none
      and is_clear(part.pitch(book), @offer.start, promises)
  }

  Bundle { ..self, counties: try as_own(@pitch(book).clear_counties(promises)) }
}

// The promises that would be broken if the pitch were signed for the start that it asks for.
pub fn breaches(pitch: Pitch, promises: [Promise]) -> List<Promise> {
  claim every promise: Promise {
    result.has(promise)
      == (promises.has(promise) and any feature in pitch.features {
        breaks_exclusivity(pitch.right(feature, pitch.offer.start), promise.right)
      })
  }

  promises.filter(promise => {
    pitch.features.any(feature => clashes(pitch.right(feature, pitch.offer.start), promise.right))
  })
}

spec fn has_no_new_clash(book: Book, before: Book) -> Bool {
  every id, deal in book.deals {
    every other_id, other in book.deals {
      before.deals.has(id)
        or id == other_id
        or not breaks_exclusivity(book.right_for(deal), book.right_for(other))
    }
  }
}

spec fn has_new_deal_for(feature: FeatureId, book: Book, before: Book) -> Bool {
  any id, deal in book.deals { not before.deals.has(id) and deal.feature == feature }
}

spec fn adds_no_feature_twice(book: Book, before: Book) -> Bool {
  every id, deal in book.deals {
    every other_id, other in book.deals {
      before.deals.has(id)
        or before.deals.has(other_id)
        or id == other_id
        or deal.feature != other.feature
    }
  }
}

// Signs one deal for each feature, or none at all if any of them has gone or the year is a slip.
pub fn Bundle.sign(self, edit book: Book, start: Date) {
  claim succeeds
    == (has_likely_years(@offer.terms_from(start))
      and book.papers.has(@paper)
      and are_on_map(@counties, book.counties)
      and every id in @features { book.features.has(id) })
  claim if fails { identical(book, old book) }
  claim if succeeds {
    every feature in @features { has_new_deal_for(feature, book, old book) }
  }

  claim adds_no_feature_twice(book, old book)

  // Each new deal is for this paper and these counties, on the offer's own terms.
  claim every id, deal in book.deals {
    (old book).deals.has(id)
      or (deal.paper == @paper
        and deal.counties == @counties
        and deal.terms == @offer.terms_from(start)
        and @features.has(deal.feature))
  }

  claim every id, deal in (old book).deals { book.deals.get(id) == deal }
  claim differ_only_in_deals(book, old book)

  // Taking the page at its word, when it says that a start is clear, never breaks a promise.
  claim if succeeds and is_clear(@pitch(old book), start, (old book).promises()) {
    has_no_new_clash(book, old book)
  }

  if not (book.papers.has(@paper) and @features.all(id => book.features.has(id))) { fail Gone {} }
  if not are_on_map(@counties, book.counties) { fail Gone {} }
  terms = @offer.terms_from(start)
  check_years(terms)
  for at, feature in @features {
    invariant differ_only_in_deals(book, old book)
    invariant every id, deal in (old book).deals { book.deals.get(id) == deal }
    invariant every id, deal in book.deals {
      (old book).deals.has(id)
        or (deal.paper == @paper
          and deal.counties == @counties
          and deal.terms == terms
          and @features[..at].has(deal.feature))
    }

    invariant adds_no_feature_twice(book, old book)
    invariant every done in @features[..at] { has_new_deal_for(done, book, old book) }

    // A feature that was listed twice would clash with itself.
    if not @features[..at].has(feature) {
      book.sign(Deal { feature, paper: @paper, terms, counties: copy @counties })
    }
  }

  // An old deal is one of the promises that the pitch was clear of, and a new one is what was
  // pitched.
  prove every id, deal in book.deals {
    if (old book).deals.has(id) {
      (old book).promises().has(promise_for(id, deal, book))
    } else {
      book.right_for(deal) == @pitch(old book).right(deal.feature, start)
    }
  }
}
