// The bundle that's being tried, which has the same terms as the grid's offer.
import time { Date }
import ../rules/bundle { Bundle, breaches }
import ../rules/cell { Place }
import ../rules/clash { Promise }
import ../rules/ids { FeatureId, PaperId }
import ./desk
import ./store

var chosen_paper: PaperId? = none
var ticked: List<FeatureId> = []

// Whatever has been deleted since it was chosen is left out. With no papers, there's no bundle.
pub live tried: Bundle? = paper_or_first(@chosen_paper).map(paper => Bundle {
  paper,
  features: store.book.features.keys().filter(id => @ticked.has(id)),
  offer: desk.offer,
})

pub live broken: List<Promise> = if @tried is some(it) {
  breaches(it.pitch(store.book), store.promises)
} else {
  []
}

// The same bundle in just the counties where it's clear.
pub live where_clear: Bundle? = @tried?.where_clear(store.book, store.promises)

fn paper_or_first(paper: PaperId?) -> PaperId? {
  if paper is some(id) and store.book.papers.has(id) {
    id
  } else {
    store.book.papers.keys().first()
  }
}

pub fn has(place: Place) -> Bool {
  @tried is some(it) and it.paper == place.paper and it.features.has(place.feature)
}

pub fn choose_paper(paper: PaperId) { @chosen_paper = paper }

pub fn tick(feature: FeatureId, is_ticked: Bool) {
  @ticked.retain(other => other != feature)
  if is_ticked { @ticked.push(feature) }
}

// A click on a cell in another column moves the whole bundle there.
pub fn toggle(place: Place) {
  tick(place.feature, not has(place))
  choose_paper(place.paper)
}

// A bundle that's under way is kept, so one can look at a cell and come back to it.
pub fn start_with(place: Place) {
  if @ticked.is_empty() { toggle(place) }
}

pub fn clear() { (@chosen_paper, @ticked) = (none, []) }

pub fn drop_clashing() {
  clashing = @broken.map(promise => promise.right.feature)
  @ticked.retain(feature => not clashing.has(feature))
}

pub fn sign(start: Date) { sign_bundle(@tried else return, start) }

pub fn sign_where_clear() { sign_bundle(@where_clear else return, desk.offer.start) }

fn sign_bundle(take it: Bundle, start: Date) {
  if it.features.is_empty() { return }
  news = "{it.features.size.with_noun("deal", "deals")} added."
  if store.change(news, book => it.sign(edit book, start)) { @ticked = [] }
}
