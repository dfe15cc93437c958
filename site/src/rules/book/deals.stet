// Signing, changing and deleting a deal.
part of book

// A deal's year looks like a slip. One that a saved book already has is left as it is.
pub data UnlikelyYear {}

pub fn are_on_map(named: OwnCounties?, counties: Map<CountyId, County>) -> Bool {
  claim result
    == if named is some(wanted) {
      every county in wanted { counties.has(county) }
    }

  own = named else return true
  own.all(county => counties.has(county))
}

// Whether the two books differ at most in their deals.
pub spec fn differ_only_in_deals(a: Book, b: Book) -> Bool {
  identical(a.counties, b.counties)
    and identical(a.features, b.features)
    and identical(a.papers, b.papers)
}

// Whether a deal starts from 1900 to 2199, and either ends by then or never does.
pub spec fn has_likely_years(terms: Terms) -> Bool {
  1900 <= terms.first.year <= 2199 and (terms.last.year <= 2199 or terms.is_open_ended())
}

pub fn check_years(terms: Terms) {
  if not is_plausible(terms.first, terms.last) { fail UnlikelyYear {} }
}

// A deal is recorded even if it clashes, since the book has to match what was really signed.
pub fn Book.sign(edit self, deal: Deal) -> ignorable DealId {
  claim succeeds
    == (@features.has(deal.feature)
      and @papers.has(deal.paper)
      and are_on_map(deal.counties, @counties)
      and has_likely_years(deal.terms))
  claim if succeeds { @deals.get(result) == deal and not (old @deals).has(result) }
  claim every id, other in old @deals { @deals.get(id) == other }
  claim every id, _ in @deals { (old @deals).has(id) or (succeeds and id == result) }
  claim differ_only_in_deals(self, old self)

  if not (@features.has(deal.feature) and @papers.has(deal.paper)) { fail Gone {} }
  if not are_on_map(deal.counties, @counties) { fail Gone {} }
  check_years(deal.terms)
  id = DealId(@next_id)
  @next_id += 1
  @deals[id] = deal
  id
}

pub fn Book.amend(edit self, id: DealId, terms: Terms, counties: OwnCounties?) {
  claim succeeds
    == ((old @deals).has(id) and are_on_map(counties, @counties) and has_likely_years(terms))
  claim if fails { identical(self, old self) }
  claim if succeeds {
    @deals.get(id) == (old @deals).get(id).map(deal => Deal { ..deal, terms, counties })
  }

  claim every other: DealId { other == id or @deals.get(other) == (old @deals).get(other) }
  claim differ_only_in_deals(self, old self)

  check_years(terms)
  if not are_on_map(counties, @counties) { fail Gone {} }
  edit deal = @deals.get(id) else fail Gone {}
  deal.terms = terms
  deal.counties = counties
}

pub fn Book.remove_deal(edit self, id: DealId) {
  claim every other: DealId {
    @deals.get(other) == if other == id { none } else { (old @deals).get(other) }
  }

  claim differ_only_in_deals(self, old self)

  @deals.retain((other, _) => other != id)
}
