// The syndicate's book of business: its features, its client papers and the deals between them.
// The ways to change it are in its parts, which share these imports.
import json { Json }
import time { Date }
import ./calendar { is_plausible }
import ./clash { Promise, Right }
import ./county_index { CountyIndex, is_index_of }
import ./county_names { county_key, kept_name }
import ./ids { CountyId, DealId, FeatureId, PaperId }
import ./moving { Moving }
import ./own_counties { OwnCounties, are_same_counties, as_own, once_each }
import ./renumbering { NewIds, is_renumbered }
import ./terms { Terms }
import ./tiles { Plot, Tile }

part book/deals, book/features, book/papers, book/counties, book/map, book/merging, book/versions

pub table Kind | label: Str {
  comic        | "Comic"
  column       | "Column"
}

pub data County { name: Text, tile: Tile }
pub data Feature { name: Text, kind: Kind }
pub data Paper { name: Text, counties: List<CountyId> }

// A deal with no `counties` follows its paper's territory.
pub data Deal { feature: FeatureId, paper: PaperId, terms: Terms, counties: OwnCounties? = none }

// Whether this is one of the deal's own counties.
pub fn Deal.names(self, county: CountyId) -> Bool { @counties is some(own) and own.has(county) }

// A change named something that isn't in the book, as when another tab has just deleted it.
pub data Gone {}

pub type Book {
  pub readonly counties: Map<CountyId, County>,
  pub readonly features: Map<FeatureId, Feature>,
  pub readonly papers: Map<PaperId, Paper>,
  pub readonly deals: Map<DealId, Deal>,
  next_id: Int,
}
  // Nothing refers to something that has gone, so no deal can drop out of sight.
  claim every _, deal in @deals { @features.has(deal.feature) and @papers.has(deal.paper) }
  claim every _, paper in @papers {
    every county in paper.counties { @counties.has(county) }
  }
  claim every _, deal in @deals {
    if deal.counties is some(own) {
      every county in own { @counties.has(county) }
    }
  }
  // Nothing new can take the place of something old.
  claim every id, _ in @counties { Int(id) < @next_id }
  claim every id, _ in @features { Int(id) < @next_id }
  claim every id, _ in @papers { Int(id) < @next_id }
  claim every id, _ in @deals { Int(id) < @next_id }

pub Book is Json

pub fn Book.new() -> Book {
  Book { counties: Map(), features: Map(), papers: Map(), deals: Map(), next_id: 1 }
}

// Every deal, with its own counties, or else those that its paper serves today.
pub fn Book.promises(self) -> List<Promise> {
  claim every promise: Promise {
    result.has(promise)
      == (@deals.get(promise.deal) is some(deal)
        and promise.paper == deal.paper
        and promise.right.feature == deal.feature
        and promise.right.terms == deal.terms
        and promise.has_own_counties == (deal.counties is not none)
        and promise.right.counties == (deal.counties else @papers[deal.paper].counties))
  }

  @deals.map((id, deal) => Promise {
    deal: id,
    paper: deal.paper,
    right: @right_for(deal),
    has_own_counties: deal.counties is not none,
  })
}

// What `promises` has for one deal.
pub spec fn promise_for(id: DealId, deal: Deal, book: Book) -> Promise {
  has_own_counties = deal.counties is not none
  Promise { deal: id, paper: deal.paper, right: book.right_for(deal), has_own_counties }
}

pub fn Book.right_for(self, deal: Deal) -> Right {
  claim result.feature == deal.feature and result.terms == deal.terms
  claim if deal.counties is some(own) {
    result.counties == own and not result.counties.is_empty()
  } else {
    result.counties == @papers[deal.paper].counties
  }

  counties = deal.counties else @papers[deal.paper].counties
  Right { feature: deal.feature, counties, terms: deal.terms }
}
