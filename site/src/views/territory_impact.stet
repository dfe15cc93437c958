// The promises that a paper's unsaved territory would affect.
import icons { Icon }
import ../rules/book { Book }
import ../rules/clash { Clash }
import ../rules/ids { CountyId, PaperId }
import ../state/store
import ../state/territory
import ../wording { counties_text, terms_text }
import ./parts { ClashItem }

pub view TerritoryImpact(paper: PaperId) {
  live before: List<CountyId> = store.book.papers.get(paper)?.counties else []
  live after: List<CountyId> = territory.book.papers.get(paper)?.counties else []
  live gained = @after.filter(county => not @before.has(county))
  live lost = @before.filter(county => not @after.has(county))
  live own = store.promises.filter(promise => promise.paper == paper)

  if @gained.is_empty() and @lost.is_empty() {
    <p class="muted">
      "Click a county to add or drop it. The grid previews the change, and nothing is saved until you say so."
    </p>
    return
  }

  effect = territory.effect else return

  if effect.started.is_empty() {
    <p class="all-clear"><Icon name={icons.check}/>"Starts no new clash."</p>
  }
  <ClashSection class="started" title="New clashes" book={territory.book} clashes={effect.started}/>
  <ClashSection
    class="shifted"
    title="Clashes whose counties change"
    book={territory.book}
    clashes={effect.shifted}
  />
  <ClashSection
    class="ended"
    title="Clashes that it settles"
    book={store.book}
    clashes={effect.ended}
  />
  if not @own.is_empty() {
    <section class="own-deals">
      <h3>"This paper’s own deals"</h3>
      if not @gained.is_empty() {
        <p>"Each would also cover {counties_text(territory.book, @gained)}."</p>
      }
      if not @lost.is_empty() {
        <p>"Each would no longer cover {counties_text(store.book, @lost)}."</p>
      }
      <ul class="notes">
        for promise in @own {
          <li class="note">
            <strong>{store.book.features[promise.right.feature].name}</strong>
            <small>{terms_text(promise.right.terms)}</small>
          </li>
        }
      </ul>
    </section>
  }
}

view ClashSection(title: Str, book: Book, clashes: [Clash], ...section) {
  if clashes.is_empty() { return }
  <section ...>
    <h3>{title}</h3>
    <ul class="notes">
      for clash in clashes key clash.deals() { <ClashItem book={book} clash={clash}/> }
    </ul>
  </section>
}
