// The bundle that's being tried, which has the same terms as the grid's offer.
import time { Date }
import ../rules/book { Book }
import ../rules/bundle { Bundle, breaches }
import ../rules/cell { Place }
import ../rules/clash { Promise }
import ../rules/ids { FeatureId, PaperId }
import ./desk
import ./store

var chosen_paper: PaperId? = none
var ticked: List<FeatureId> = []

live has_paper = @chosen_paper is some(id) and store.book.papers.has(id)
live shown_paper = if @has_paper { @chosen_paper } else { store.book.papers.keys().first() }

// Ticks are for the paper that they were made for, and never for the one that takes its place.
pub live has_lost_paper = not @has_paper and not @ticked.is_empty()

// A feature that's been deleted is left out. With no papers, there's no bundle.
pub live tried: Bundle? = @shown_paper.map(paper => Bundle {
  paper,
  features: store.book.features.keys().filter(id => @has_paper and @ticked.has(id)),
  offer: desk.offer,
})

pub live broken: List<Promise> = if @tried is some(it) {
  breaches(it.pitch(store.book), store.promises)
} else {
  []
}

// The same bundle in just the counties where it's clear.
pub live where_clear: Bundle? = @tried?.where_clear(store.book, store.promises)

pub fn has(place: Place) -> Bool {
  @tried is some(it) and it.paper == place.paper and it.features.has(place.feature)
}

pub fn choose_paper(paper: PaperId) { @chosen_paper = paper }

pub fn tick(feature: FeatureId, is_ticked: Bool) {
  @chosen_paper = @shown_paper
  @ticked.retain(other => other != feature)
  if is_ticked { @ticked.push(feature) }
}

// A click on a cell in another column moves the whole bundle there.
pub fn toggle(place: Place) {
  tick(place.feature, not has(place))
  choose_paper(place.paper)
}

// A bundle that's under way is kept, so one can look at a cell and come back to it.
pub fn start_with(place: Place) {
  if @ticked.is_empty() { toggle(place) }
}

pub fn clear() { (@chosen_paper, @ticked) = (none, []) }

// Lets go of the paper, or else of any features, that this book lacks.
pub fn keep_within(book: Book) {
  if @chosen_paper is some(id) and book.papers.has(id) {
    @ticked.retain(feature => book.features.has(feature))
  } else {
    @chosen_paper = none
  }
}

pub fn drop_clashing() {
  clashing = @broken.map(promise => promise.right.feature)
  @ticked.retain(feature => not clashing.has(feature))
}

pub fn sign(start: Date) { sign_bundle(@tried else return, start) }

pub fn sign_where_clear() { sign_bundle(@where_clear else return, desk.offer.start) }

fn sign_bundle(take it: Bundle, start: Date) {
  if it.features.is_empty() { return }
  news = "{it.features.size.with_noun("deal", "deals")} added."
  if store.change(news, book => it.sign(edit book, start)) { @ticked = [] }
}
