// The syndicate's book of business: its features, its client papers and the deals between them.
import json { Json }
import time { Date }
import ./calendar { is_plausible }
import ./clash { Promise, Right }
import ./county_index { CountyIndex, is_index_of }
import ./county_names { county_key, kept_name }
import ./ids { CountyId, DealId, FeatureId, PaperId }
import ./moving { Moving }
import ./own_counties { OwnCounties, are_same_counties, as_own, once_each }
import ./renumbering { NewIds, is_renumbered }
import ./terms { Terms }
import ./tiles { Plot, Tile }

pub table Kind | label: Str {
  comic        | "Comic"
  column       | "Column"
}

pub data County { name: Text, tile: Tile }
pub data Feature { name: Text, kind: Kind }
pub data Paper { name: Text, counties: List<CountyId> }

// A deal with no `counties` follows its paper's territory.
pub data Deal { feature: FeatureId, paper: PaperId, terms: Terms, counties: OwnCounties? = none }

// Whether this is one of the deal's own counties.
pub fn Deal.names(self, county: CountyId) -> Bool { @counties is some(own) and own.has(county) }

// A change named something that isn't in the book, as when another tab has just deleted it.
pub data Gone {}

// A county can't be given a name that another has.
pub data NameTaken {}

// A deal's year looks like a slip. One that a saved book already has is left as it is.
pub data UnlikelyYear {}

pub type Book {
  pub readonly counties: Map<CountyId, County>,
  pub readonly features: Map<FeatureId, Feature>,
  pub readonly papers: Map<PaperId, Paper>,
  pub readonly deals: Map<DealId, Deal>,
  next_id: Int,
}
  // Nothing refers to something that has gone, so no deal can drop out of sight.
  claim every _, deal in @deals { @features.has(deal.feature) and @papers.has(deal.paper) }
  claim every _, paper in @papers {
    every county in paper.counties { @counties.has(county) }
  }
  claim every _, deal in @deals {
    if deal.counties is some(own) {
      every county in own { @counties.has(county) }
    }
  }
  // Nothing new can take the place of something old.
  claim every id, _ in @counties { Int(id) < @next_id }
  claim every id, _ in @features { Int(id) < @next_id }
  claim every id, _ in @papers { Int(id) < @next_id }
  claim every id, _ in @deals { Int(id) < @next_id }

pub Book is Json

pub fn are_on_map(named: OwnCounties?, counties: Map<CountyId, County>) -> Bool {
  claim result
    == if named is some(wanted) {
      every county in wanted { counties.has(county) }
    }

  own = named else return true
  own.all(county => counties.has(county))
}

pub fn Book.new() -> Book {
  Book { counties: Map(), features: Map(), papers: Map(), deals: Map(), next_id: 1 }
}

// Every deal, with its own counties, or else those that its paper serves today.
pub fn Book.promises(self) -> List<Promise> {
  claim every promise: Promise {
    result.has(promise)
      == (@deals.get(promise.deal) is some(deal)
        and promise.paper == deal.paper
        and promise.right.feature == deal.feature
        and promise.right.terms == deal.terms
        and promise.has_own_counties == (deal.counties is not none)
        and promise.right.counties == (deal.counties else @papers[deal.paper].counties))
  }

  @deals.map((id, deal) => Promise {
    deal: id,
    paper: deal.paper,
    right: @right_for(deal),
    has_own_counties: deal.counties is not none,
  })
}

// What `promises` has for one deal.
pub spec fn promise_for(id: DealId, deal: Deal, book: Book) -> Promise {
  has_own_counties = deal.counties is not none
  Promise { deal: id, paper: deal.paper, right: book.right_for(deal), has_own_counties }
}

pub fn Book.right_for(self, deal: Deal) -> Right {
  claim result.feature == deal.feature and result.terms == deal.terms
  claim if deal.counties is some(own) {
    result.counties == own and not result.counties.is_empty()
  } else {
    result.counties == @papers[deal.paper].counties
  }

  counties = deal.counties else @papers[deal.paper].counties
  Right { feature: deal.feature, counties, terms: deal.terms }
}

// Whether the two books differ at most in their deals.
pub spec fn differ_only_in_deals(a: Book, b: Book) -> Bool {
  identical(a.counties, b.counties)
    and identical(a.features, b.features)
    and identical(a.papers, b.papers)
}

// Whether a deal starts from 1900 to 2199, and either ends by then or never does.
pub spec fn has_likely_years(terms: Terms) -> Bool {
  1900 <= terms.first.year <= 2199 and (terms.last.year <= 2199 or terms.is_open_ended())
}

pub fn check_years(terms: Terms) {
  if not is_plausible(terms.first, terms.last) { fail UnlikelyYear {} }
}

// A deal is recorded even if it clashes, since the book has to match what was really signed.
pub fn Book.sign(edit self, deal: Deal) -> ignorable DealId {
  claim succeeds
    == (@features.has(deal.feature)
      and @papers.has(deal.paper)
      and are_on_map(deal.counties, @counties)
      and has_likely_years(deal.terms))
  claim if succeeds { @deals.get(result) == deal and not (old @deals).has(result) }
  claim every id, other in old @deals { @deals.get(id) == other }
  claim every id, _ in @deals { (old @deals).has(id) or (succeeds and id == result) }
  claim differ_only_in_deals(self, old self)

  if not (@features.has(deal.feature) and @papers.has(deal.paper)) { fail Gone {} }
  if not are_on_map(deal.counties, @counties) { fail Gone {} }
  check_years(deal.terms)
  id = DealId(@next_id)
  @next_id += 1
  @deals[id] = deal
  id
}

pub fn Book.amend(edit self, id: DealId, terms: Terms, counties: OwnCounties?) {
  claim succeeds
    == ((old @deals).has(id) and are_on_map(counties, @counties) and has_likely_years(terms))
  claim if fails { identical(self, old self) }
  claim if succeeds {
    @deals.get(id) == (old @deals).get(id).map(deal => Deal { ..deal, terms, counties })
  }

  claim every other: DealId { other == id or @deals.get(other) == (old @deals).get(other) }
  claim differ_only_in_deals(self, old self)

  check_years(terms)
  if not are_on_map(counties, @counties) { fail Gone {} }
  edit deal = @deals.get(id) else fail Gone {}
  deal.terms = terms
  deal.counties = counties
}

pub fn Book.remove_deal(edit self, id: DealId) {
  claim every other: DealId {
    @deals.get(other) == if other == id { none } else { (old @deals).get(other) }
  }

  claim differ_only_in_deals(self, old self)

  @deals.retain((other, _) => other != id)
}

pub fn Book.add_feature(edit self, feature: Feature) -> ignorable FeatureId {
  claim @features.get(result) == feature and not (old @features).has(result)
  claim every other: FeatureId {
    other == result or @features.get(other) == (old @features).get(other)
  }

  claim identical(self, Book { ..old self, features: @features, next_id: @next_id })

  id = FeatureId(@next_id)
  @next_id += 1
  @features[id] = feature
  id
}

pub fn Book.set_feature(edit self, id: FeatureId, feature: Feature) {
  claim succeeds == (old @features).has(id)
  claim every other: FeatureId {
    @features.get(other)
      == if succeeds and other == id { feature } else { (old @features).get(other) }
  }

  claim identical(self, Book { ..old self, features: @features })

  if not @features.has(id) { fail Gone {} }
  @features[id] = feature
}

// Its deals go with it, and nothing else does.
pub fn Book.remove_feature(edit self, id: FeatureId) {
  claim every other: FeatureId {
    @features.get(other) == if other == id { none } else { (old @features).get(other) }
  }

  claim every deal: DealId {
    was = (old @deals).get(deal)
    @deals.get(deal) == if was?.feature == id { none } else { was }
  }

  claim identical(self, Book { ..old self, features: @features, deals: @deals })

  @deals.retain((_, deal) => deal.feature != id)
  @features.retain((other, _) => other != id)
}

// Whether a county of `book` is the one that was asked for by this name. A name that a county had
// `before` means just that county, and any other is matched by its key.
spec fn is_meant(county: CountyId, asked: Str, book: Book, before: Book) -> Bool {
  book.counties.get(county) is some(it)
    and (it.name == asked
      or (before.county_spelled(asked) is none
        and county_key(it.name) == county_key(kept_name(asked))))
}

// The territory has every county that was asked for, and no other.
spec fn is_territory(served: [CountyId], names: [Text], book: Book, before: Book) -> Bool {
  (every asked in names {
    any county in served { is_meant(county, asked, book, before) }
  })
    and every county in served {
      any asked in names { is_meant(county, asked, book, before) }
    }
}

// A paper loses a county only if that wasn't asked for, even if another has the same name.
spec fn loses_only_unasked(id: PaperId, names: [Text], book: Book, before: Book) -> Bool {
  was = before.papers.get(id) else return true
  every county in was.counties {
    book.papers[id].counties.has(county) or not names.has(before.counties[county].name)
  }
}

// The counties that the book had are as they were, and none that's new is a copy of any other.
spec fn only_adds_other_counties(book: Book, before: Book) -> Bool {
  (every id, county in before.counties { book.counties.get(id) == county })
    and every id, county in book.counties {
      every other_id, other in book.counties {
        before.counties.has(id)
          or id == other_id
          or county_key(county.name) != county_key(other.name)
      }
    }
}

// Saves a paper, which is a new one if it has no id. Any county that the book lacks is added.
pub fn Book.save_paper(edit self, id: PaperId?, name: Str, counties: [Text]) -> ignorable PaperId {
  claim succeeds == (if id is some(known) { (old @papers).has(known) })
  claim if fails { identical(self, old self) }
  claim if succeeds {
    if id is none { not (old @papers).has(result) } else { result == id }
  }

  claim if succeeds { @papers.get(result)?.name == name }

  claim if succeeds {
    is_territory(@papers[result].counties, counties, self, old self)
  }

  claim if succeeds {
    every other: PaperId {
      other == result or @papers.get(other) == (old @papers).get(other)
    }
  }

  claim if succeeds { loses_only_unasked(result, counties, self, old self) }
  claim only_adds_other_counties(self, old self)
  claim every county, _ in @counties {
    (old @counties).has(county) or (succeeds and @papers[result].counties.has(county))
  }

  claim identical(@deals, old @deals) and identical(@features, old @features)

  if id is some(known) and not @papers.has(known) { fail Gone {} }
  kept = @counties_kept(id, counties)
  kept_names = Set.of(kept.map(county => @counties[county].name))
  var served = kept, index = CountyIndex(@counties)
  var plot = Plot(@tiles(), kept.map(county => @counties[county].tile))
  for at, typed in counties {
    invariant is_index_of(index, @counties)
    invariant only_adds_other_counties(self, old self)
    invariant every county in kept { served.has(county) }
    invariant every county, _ in @counties { (old @counties).has(county) or served.has(county) }
    invariant every asked in counties[..at] {
      any county in served { is_meant(county, asked, self, old self) }
    }

    invariant every county in served {
      any asked in counties { is_meant(county, asked, self, old self) }
    }

    if kept_names.has(typed) {
      prove any county in kept {
        served.has(county) and is_meant(county, typed, self, old self)
      }

      continue
    }

    spec before = self
    county = @county_for(typed, edit index, edit plot)
    prove is_meant(county, typed, self, old self)
    prove every other in served { @counties.get(other) == before.counties.get(other) }

    if not served.has(county) {
      served.push(county)
      plot.stay_near(@counties[county].tile)
    }
  }

  saved = id else PaperId(@next_id)
  if id is none { @next_id += 1 }
  @papers[saved] = Paper { name, counties: served }
  saved
}

// Saves a paper that the book has. If its counties change, each deal that follows it and isn't
// `moving` keeps the old ones as its own. If it had none, there's nothing to keep.
pub fn Book.redraw_paper(
  edit self,
  id: PaperId,
  name: Str,
  counties: [Text],
  moving: Moving,
  today: Date,
) {
  claim succeeds == (old @papers).has(id)
  claim if fails { identical(self, old self) }
  claim if succeeds { @papers.get(id)?.name == name }
  claim if succeeds { is_territory(@papers[id].counties, counties, self, old self) }
  claim if succeeds { loses_only_unasked(id, counties, self, old self) }
  claim every other: PaperId {
    other == id or @papers.get(other) == (old @papers).get(other)
  }

  claim only_adds_other_counties(self, old self) and identical(@features, old @features)
  claim every deal: DealId { @deals.has(deal) == (old @deals).has(deal) }
  claim every deal, was in old @deals {
    territory = (old @papers)[was.paper].counties
    stays = was.paper == id
      and was.counties is none
      and not moving.takes(was.terms, today)
      and not territory.is_empty()
      and not are_same_counties(territory, @papers[id].counties)
    if stays { is_held_to(territory, @deals[deal], was) } else { @deals[deal] == was }
  }

  // No deal that was to stay put gains or loses a county, unless it covered none.
  claim every deal, was in old @deals {
    covered = (old self).right_for(was).counties
    (was.paper == id and was.counties is none and moving.takes(was.terms, today))
      or covered.is_empty()
      or are_same_counties(@right_for(@deals[deal]).counties, covered)
  }

  before = copy (@papers.get(id) else fail Gone {}).counties
  @save_paper(id, name, counties)
  if are_same_counties(before, @papers[id].counties) { return }
  kept = as_own(before) else return
  for _, edit deal in @deals {
    if deal.paper == id and deal.counties is none and not moving.takes(deal.terms, today) {
      deal.counties = copy kept
    }
  }
}

// Whether `deal` is `was` with these as its own counties.
spec fn is_held_to(counties: [CountyId], deal: Deal, was: Deal) -> Bool {
  deal == Deal { ..was, counties: deal.counties }
    and deal.counties is some(own)
    and are_same_counties(own, counties)
}

// The county that a name means. If the book lacks it, it's added on the plot's next tile.
fn Book.county_for(edit self, name: Str, edit index: CountyIndex, edit plot: Plot) -> CountyId {
  proved require is_index_of(index, @counties)
  claim is_index_of(index, @counties)
  claim is_meant(result, name, self, old self) and only_adds_other_counties(self, old self)
  claim every id, _ in @counties { id == result or (old @counties).has(id) }
  claim identical(self, Book { ..old self, counties: @counties, next_id: @next_id })

  if index.spelled(name) is some(known) { return known }
  kept = kept_name(name)
  if index.named(kept) is some(known) { return known }
  id = @insert_county(County { name: kept, tile: plot.take_tile() })
  index.add(id, kept)
  id
}

// Those of a paper's counties that have one of these names.
fn Book.counties_kept(self, id: PaperId?, names: [Text]) -> List<CountyId> {
  paper = @papers.get(id else return []) else return []
  wanted = Set.of(names)
  paper.counties.filter(county => wanted.has(@counties[county].name))
}

// Its deals go with it, and nothing else does.
pub fn Book.remove_paper(edit self, id: PaperId) {
  claim every other: PaperId {
    @papers.get(other) == if other == id { none } else { (old @papers).get(other) }
  }

  claim every deal: DealId {
    was = (old @deals).get(deal)
    @deals.get(deal) == if was?.paper == id { none } else { was }
  }

  claim identical(self, Book { ..old self, papers: @papers, deals: @deals })

  @deals.retain((_, deal) => deal.paper != id)
  @papers.retain((other, _) => other != id)
}

// The county that has just this name, letter for letter.
pub fn Book.county_spelled(self, name: Str) -> CountyId? {
  claim if result is some(id) { @counties.get(id)?.name == name }
  claim if result is none {
    every _, county in @counties { county.name != name }
  }

  for id, county in @counties {
    if county.name == name { return id }
  }

  none
}

// To look up many names, keep a CountyIndex.
pub fn Book.county_named(self, name: Str) -> CountyId? {
  claim if result is some(id) {
    @counties.has(id) and county_key(@counties[id].name) == county_key(name)
  }

  claim if result is none {
    every _, county in @counties { county_key(county.name) != county_key(name) }
  }

  claim if @county_spelled(name) is some(id) { result == id }

  // Most names are the book's own, and this spares reading every county's.
  if @county_spelled(name) is some(id) { return id }
  CountyIndex(@counties).named(name)
}

pub fn Book.tiles(self) -> List<Tile> { @counties.map((_, county) => county.tile) }

// A second copy of a county would hide a clash, so if the book has this one, that's the result.
pub fn Book.add_county(edit self, name: Str, tile: Tile) -> ignorable CountyId {
  claim @counties.has(result) and county_key(@counties[result].name) == county_key(kept_name(name))
  claim every id, _ in @counties { id == result or (old @counties).has(id) }
  claim only_adds_other_counties(self, old self)
  claim identical(self, Book { ..old self, counties: @counties, next_id: @next_id })

  kept = kept_name(name)
  if @county_named(kept) is some(known) { return known }
  @insert_county(County { name: kept, tile })
}

fn Book.insert_county(edit self, county: County) -> CountyId {
  id = CountyId(@next_id)
  @next_id += 1
  @counties[id] = county
  id
}

// A county other than `id` that has this name.
pub fn Book.other_county_named(self, name: Str, id: CountyId) -> CountyId? {
  spec wanted = county_key(kept_name(name))
  claim if result is some(other) {
    other != id and @counties.has(other) and county_key(@counties[other].name) == wanted
  } else {
    every other_id, other in @counties { other_id == id or county_key(other.name) != wanted }
  }

  closest = try @county_named(kept_name(name))
  if closest != id { return closest }

  // A saved book may have the county twice.
  key = county_key(kept_name(name))
  @counties.keys().first_where(other => other != id and county_key(@counties[other].name) == key)
}

pub fn Book.rename_county(edit self, id: CountyId, name: Str) {
  claim succeeds == ((old @counties).has(id) and (old self).other_county_named(name, id) is none)
  claim if fails { identical(self, old self) } else { @counties[id].name == kept_name(name) }
  claim every other: CountyId {
    other == id or @counties.get(other) == (old @counties).get(other)
  }

  claim identical(self, Book { ..old self, counties: @counties })

  // It never leaves the county a copy of another.
  claim if succeeds {
    every other_id, other in @counties {
      other_id == id or county_key(other.name) != county_key(@counties[id].name)
    }
  }

  if @other_county_named(name, id) is not none { fail NameTaken {} }
  edit county = @counties.get(id) else fail Gone {}
  county.name = kept_name(name)
}

// A county that's already on the tile takes this one's old place.
pub fn Book.move_county(edit self, id: CountyId, tile: Tile) {
  claim succeeds == (old @counties).has(id)
  claim if succeeds { @counties[id].tile == tile }
  claim every other: CountyId {
    @counties.get(other)?.name == (old @counties).get(other)?.name
  }

  claim identical(self, Book { ..old self, counties: @counties })

  vacated = copy (@counties.get(id) else fail Gone {}).tile
  for other, edit county in @counties {
    if other == id { county.tile = tile } else if county.tile == tile { county.tile = vacated }
  }
}

// A county that's on an earlier one's tile moves to the nearest that's free.
pub fn Book.spread_counties(edit self) {
  claim every id: CountyId { @counties.get(id)?.name == (old @counties).get(id)?.name }
  claim identical(self, Book { ..old self, counties: @counties })

  var taken = @tiles(), seen = Set<Tile>()
  for _, edit county in @counties {
    if seen.add(county.tile) { continue }
    county.tile = tiles.free_tile(taken, [county.tile])
    taken.push(county.tile)
  }
}

pub fn Book.papers_in(self, county: CountyId) -> List<PaperId> {
  @papers.keys().filter(id => @papers[id].counties.has(county))
}

// A county stays while a paper serves it or a deal names it, so this never changes what they cover.
pub fn Book.remove_county(edit self, id: CountyId) {
  spec is_served = any _, paper in old @papers { paper.counties.has(id) }
  spec is_named = any _, deal in old @deals { deal.counties is some(own) and own.has(id) }
  claim every other: CountyId {
    @counties.get(other)
      == if other == id and not is_served and not is_named {
        none
      } else {
        (old @counties).get(other)
      }
  }

  claim identical(self, Book { ..old self, counties: @counties })

  if @papers.any((_, paper) => paper.counties.has(id)) { return }
  if @deals.any((_, deal) => deal.names(id)) { return }
  @counties.retain((other, _) => other != id)
}

// Whether `book` is `before` with one county merged into another, and nothing else changed.
pub spec fn is_merged(book: Book, before: Book, gone: CountyId, into: CountyId) -> Bool {
  identical(book, Book {
    ..before,
    counties: book.counties,
    papers: book.papers,
    deals: book.deals,
  })
    and (every id: CountyId {
      book.counties.get(id) == if id == gone { none } else { before.counties.get(id) }
    })
    and (every id: PaperId { book.papers.has(id) == before.papers.has(id) })
    and (every id, was in before.papers { is_merged_paper(book.papers[id], was, gone, into) })
    and (every id: DealId { book.deals.has(id) == before.deals.has(id) })
    and every id, was in before.deals { is_merged_deal(book.deals[id], was, gone, into) }
}

// If it had either county, it has the one that remains, once.
spec fn is_merged_list(now: [CountyId], was: [CountyId], gone: CountyId, into: CountyId) -> Bool {
  now.count(county => county == into) <= 1 and every county: CountyId {
    now.has(county) == (county != gone and (was.has(county) or (county == into and was.has(gone))))
  }
}

spec fn is_merged_paper(paper: Paper, was: Paper, gone: CountyId, into: CountyId) -> Bool {
  paper.name == was.name and is_merged_list(paper.counties, was.counties, gone, into)
}

spec fn is_merged_deal(deal: Deal, was: Deal, gone: CountyId, into: CountyId) -> Bool {
  own = was.counties else return deal == was
  deal == Deal { ..was, counties: deal.counties }
    and deal.counties is some(now)
    and is_merged_list(now, own, gone, into)
}

fn merged_list(counties: [CountyId], gone: CountyId, into: CountyId) -> List<CountyId> {
  require gone != into
  claim is_merged_list(result, counties, gone, into)

  once_each(counties.map(county => if county == gone { into } else { county }))
}

fn Paper.merged(self, gone: CountyId, into: CountyId) -> Paper {
  require gone != into
  claim is_merged_paper(result, self, gone, into)

  Paper { name: @name, counties: merged_list(@counties, gone, into) }
}

fn Deal.merged(self, gone: CountyId, into: CountyId) -> Deal {
  require gone != into
  claim is_merged_deal(result, self, gone, into)

  own = @counties else return self
  Deal { ..self, counties: merged_list(own, gone, into) }
}

pub fn Book.merge_county(edit self, gone: CountyId, into: CountyId) {
  require gone != into and @counties.has(into)
  claim is_merged(self, old self, gone, into)

  for _, edit paper in @papers { paper = paper.merged(gone, into) }
  for _, edit deal in @deals { deal = deal.merged(gone, into) }
  @counties.retain((id, _) => id != gone)
}

// Takes on another book's contents, under ids that this one has never given out. So whatever was
// open in any tab finds that it has gone, and doesn't find something else in its place.
pub fn Book.replace_with(edit self, other: Book) {
  claim any ids: NewIds { is_renumbered(self, other, ids) }

  // It uses up one id for each thing that it takes on, whatever ids those had.
  claim @next_id
    == old @next_id
      + other.counties.size
      + other.features.size
      + other.papers.size
      + other.deals.size
  claim every id, _ in @counties { Int(id) >= old @next_id }
  claim every id, _ in @features { Int(id) >= old @next_id }
  claim every id, _ in @papers { Int(id) >= old @next_id }
  claim every id, _ in @deals { Int(id) >= old @next_id }

  used = other.counties.keys().map(id => Int(id))
    + other.features.keys().map(id => Int(id))
    + other.papers.keys().map(id => Int(id))
    + other.deals.keys().map(id => Int(id))
  ids = NewIds(used, @next_id)
  self = Book {
    counties: renumbering.counties(other.counties, ids),
    features: renumbering.features(other.features, ids),
    papers: renumbering.papers(other.papers, ids),
    deals: renumbering.deals(other.deals, ids),
    next_id: @next_id + used.size,
  }
}

// Nobody makes this many changes, but an earlier version took a backup's word for its next id.
const spent_ids = 4_000_000_000_000_000_000

// A book that has all but run out of ids starts them again. Any other is left as it is.
pub fn Book.renew_ids(edit self) {
  claim @next_id < spent_ids
  claim if old @next_id < spent_ids {
    identical(self, old self)
  } else {
    any ids: NewIds { is_renumbered(self, old self, ids) }
  }

  if @next_id < spent_ids { return }
  spent = replace(edit self, Book())
  @replace_with(spent)
}

// Becomes another version of itself, for Undo or Redo. An id that either has given out stays used.
pub fn Book.go_back_to(edit self, version: Book) {
  claim identical(self, Book { ..version, next_id: @next_id })
  claim @next_id >= old @next_id and @next_id >= version.next_id

  self = Book { ..version, next_id: max(@next_id, version.next_id) }
}
