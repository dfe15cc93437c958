// What the grid shows where a feature meets a paper.
import ./book { Book, Deal }
import ./clash { Promise, breaks_exclusivity, clashes, overlap }
import ./ids { CountyId, FeatureId, PaperId }
import ./opening { Pitch, Verdict, is_clear_in, is_true_verdict }
import ./own_counties { OwnCounties }
import ./terms { Offer, Terms }

pub table Shade | label: Str {
  available     | "Available"
  opens         | "Opens later"
  blocked       | "Blocked"
  sold          | "Sold"
  clash         | "Clash"
}

pub table shade_for(verdict: Verdict) -> Shade {
  :available => :available
  :opens(_)  => :opens
  :blocked   => :blocked
}

// The cells' claims ask `shade_for` too, so this says what each shade stands for.
claim every verdict: Verdict {
  (shade_for(verdict) == :available) == (verdict == :available)
    and (shade_for(verdict) == :opens) == (verdict is :opens(_))
    and (shade_for(verdict) == :blocked) == (verdict == :blocked)
}

pub data Place { feature: FeatureId, paper: PaperId }

pub fn Place.deal(self, terms: Terms, counties: OwnCounties?) -> Deal {
  Deal { feature: @feature, paper: @paper, terms, counties }
}

pub fn place_of(promise: Promise) -> Place {
  Place { feature: promise.right.feature, paper: promise.paper }
}

pub fn pitch_at(book: Book, place: Place, offer: Offer) -> Pitch {
  Pitch { features: [place.feature], counties: book.papers[place.paper].counties, offer }
}

// `verdict` and `clear` are about a further sale, so a cell has them even if it's sold. `served` is
// how many counties its paper has.
pub data Cell {
  deals: List<Promise>,
  verdict: Verdict,
  shade: Shade,
  clear: List<CountyId>,
  served: Size,
}

pub fn Cell.is_partly_clear(self) -> Bool { @verdict != :available and not @clear.is_empty() }

// The other deals that this one clashes with.
pub fn rivals_of(promise: Promise, promises: [Promise]) -> List<Promise> {
  claim every other: Promise {
    result.has(other)
      == (promises.has(other)
        and other.deal != promise.deal
        and breaks_exclusivity(promise.right, other.right))
  }

  promises.filter(other => other.deal != promise.deal and clashes(promise.right, other.right))
}

// The counties in which any of these deals clashes with another.
pub fn contested_counties(deals: [Promise], promises: [Promise]) -> List<CountyId> {
  deals.flat_map(deal => {
    rivals_of(deal, promises).flat_map(rival => overlap(deal.right, rival.right).counties)
  })
}

spec fn is_in(promise: Promise, feature: FeatureId, paper: PaperId) -> Bool {
  promise.right.feature == feature and promise.paper == paper
}

spec fn has_clash(feature: FeatureId, paper: PaperId, promises: [Promise]) -> Bool {
  any signed in promises {
    is_in(signed, feature, paper) and any other in promises {
      other.deal != signed.deal and breaks_exclusivity(signed.right, other.right)
    }
  }
}

// A cell counts as empty again once all its deals will have ended by the time the offer starts.
spec fn is_sold(feature: FeatureId, paper: PaperId, offer: Offer, promises: [Promise]) -> Bool {
  any signed in promises {
    is_in(signed, feature, paper) and signed.right.terms.last >= offer.start
  }
}

pub spec fn is_true_cell(
  cell: Cell,
  book: Book,
  feature: FeatureId,
  paper: PaperId,
  offer: Offer,
  promises: [Promise],
) -> Bool {
  pitch = Pitch { features: [feature], counties: book.papers[paper].counties, offer }
  shade = if has_clash(feature, paper, promises) {
    Shade.clash
  } else if is_sold(feature, paper, offer, promises) {
    Shade.sold
  } else {
    shade_for(cell.verdict)
  }

  cell.shade == shade
    and is_true_verdict(cell.verdict, pitch, promises)
    and cell.served == pitch.counties.size
    and (every county: CountyId {
      cell.clear.has(county)
        == (pitch.counties.has(county) and is_clear_in(county, pitch, promises))
    })
    and every promise: Promise {
      cell.deals.has(promise) == (promises.has(promise) and is_in(promise, feature, paper))
    }
}

pub fn cell_at(
  book: Book,
  feature: FeatureId,
  paper: PaperId,
  offer: Offer,
  promises: [Promise],
) -> Cell {
  require book.papers.has(paper)
  claim is_true_cell(result, book, feature, paper, offer, promises)

  deals = promises.filter(promise => promise.right.feature == feature and promise.paper == paper)
  pitch = pitch_at(book, Place { feature, paper }, offer)
  verdict = pitch.verdict(promises)
  shade = if deals.any(deal => not rivals_of(deal, promises).is_empty()) {
    Shade.clash
  } else if deals.any(deal => deal.right.terms.last >= offer.start) {
    Shade.sold
  } else {
    shade_for(verdict)
  }

  prove (shade == :clash) == has_clash(feature, paper, promises)
  Cell { deals, verdict, shade, clear: pitch.clear_counties(promises), served: pitch.counties.size }
}

// One feature's cells. Only its deals can matter, so they're picked out once for the whole row.
pub fn row_of(
  book: Book,
  feature: FeatureId,
  offer: Offer,
  promises: [Promise],
) -> Map<PaperId, Cell> {
  claim every paper, _ in book.papers {
    result.get(paper) is some(cell) and is_true_cell(cell, book, feature, paper, offer, promises)
  }

  of_feature = promises.filter(promise => promise.right.feature == feature)
  var cells = Map<PaperId, Cell>()
  for paper, _ in book.papers {
    // Each cell so far is true of all the promises, though it was worked out from just a few.
    invariant every done, _ in book.papers {
      _rest.has(done)
        or (cells.get(done) is some(cell)
          and is_true_cell(cell, book, feature, done, offer, promises))
    }

    cell = cell_at(book, feature, paper, offer, of_feature)
    proof other_features_do_not_matter(cell, book, feature, paper, offer, promises)
    cells[paper] = cell
  }

  cells
}

proof fn other_features_do_not_matter(
  cell: Cell,
  book: Book,
  feature: FeatureId,
  paper: PaperId,
  offer: Offer,
  promises: [Promise],
) {
  spec of_feature = promises.filter(promise => promise.right.feature == feature)

  require book.papers.has(paper) and is_true_cell(cell, book, feature, paper, offer, of_feature)

  claim is_true_cell(cell, book, feature, paper, offer, promises)
}

// No choice of a start, or of anything else in the offer, hides a clash or a deal, or makes one up.
pub proof fn the_offer_changes_no_clash(
  book: Book,
  place: Place,
  one: Offer,
  other: Offer,
  promises: [Promise],
) {
  spec with_one = cell_at(book, place.feature, place.paper, one, promises)
  spec with_other = cell_at(book, place.feature, place.paper, other, promises)

  require book.papers.has(place.paper)

  claim (with_one.shade == :clash) == (with_other.shade == :clash)
  claim with_one.deals == with_other.deals
}

// Neither party to a clash can look at its own cell and think that all is well.
pub proof fn clashes_appear_in_both_cells(
  book: Book,
  offer: Offer,
  promises: [Promise],
  a: Promise,
  b: Promise,
) {
  require promises.has(a) and promises.has(b) and a.deal != b.deal
  require book.papers.has(a.paper) and book.papers.has(b.paper)
  require breaks_exclusivity(a.right, b.right)
  claim row_of(book, a.right.feature, offer, promises)[a.paper].shade == :clash
  claim row_of(book, b.right.feature, offer, promises)[b.paper].shade == :clash
}
