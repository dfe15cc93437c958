// The promises that a paper's unsaved territory would affect.
import icons { Icon }
import ../rules/book { Book }
import ../rules/clash { Clash, Promise }
import ../rules/ids { CountyId, PaperId }
import ../rules/moving { Moving }
import ../state/store
import ../state/territory
import ../wording { counties_text, terms_text }
import ./parts { ClashItem, OnlyIn }

pub view TerritoryImpact(paper: PaperId) {
  live before: List<CountyId> = store.book.papers.get(paper)?.counties else []
  live after: List<CountyId> = territory.book.papers.get(paper)?.counties else []
  live gained = @after.filter(county => not @before.has(county))
  live lost = @before.filter(county => not @after.has(county))
  live is_redrawn = not (@gained.is_empty() and @lost.is_empty())
  live has_followers =
    store.promises.any(promise => promise.paper == paper and not promise.has_own_counties)

  // These are the paper's deals as they would be saved.
  live deals = territory.promises.filter(promise => promise.paper == paper)
  live moving = @deals.filter(promise => not promise.has_own_counties)
  live staying = @deals.filter(promise => promise.has_own_counties)

  // A choice that's been made stays in sight, since a click on Save may yet enter a county.
  if @has_followers
      and not @before.is_empty()
      and (@is_redrawn or territory.moving != :every_deal) {
    <MovingChoice/>
  }
  if not @is_redrawn {
    <p class="muted">
      "Click a county to add or drop it. The grid previews the change, and nothing is saved until you say so."
    </p>
    return
  }

  effect = territory.effect else return

  if effect.started.is_empty() {
    <p class="all-clear"><Icon name={icons.check}/>"Starts no new clash."</p>
  }
  <ClashSection
    class="started"
    title="New clashes"
    book={territory.renamed_book}
    clashes={effect.started}
  />
  <ClashSection
    class="shifted"
    title="Clashes whose counties change"
    book={territory.renamed_book}
    clashes={effect.shifted}
  />
  <ClashSection
    class="ended"
    title="Clashes that it settles"
    book={store.book}
    clashes={effect.ended}
  />
  if not @moving.is_empty() {
    <section class="moving-deals">
      <h3>"Deals that move with it"</h3>
      if not @gained.is_empty() {
        <p>"Each would also cover {counties_text(territory.book, @gained)}."</p>
      }
      if not @lost.is_empty() {
        <p>"Each would no longer cover {counties_text(store.book, @lost)}."</p>
      }
      <DealList deals={@moving}/>
    </section>
  }
  if not @staying.is_empty() {
    <section class="staying">
      <h3>"Deals that stay put"</h3>
      <DealList deals={@staying}/>
    </section>
  }
}

view MovingChoice() {
  <fieldset class="moving">
    <legend>"Which deals that follow this paper move with it?"</legend>
    for choice in Moving.all {
      <label>
        <input
          type="radio"
          name="moving"
          checked={territory.moving == choice}
          on.change={territory.choose_moving(choice)}
        />
        {choice.label}
      </label>
    }
  </fieldset>
}

view DealList(deals: [Promise]) {
  <ul class="notes">
    for deal in deals {
      <li class="note">
        <strong>{store.book.features[deal.right.feature].name}</strong>
        <small>{terms_text(deal.right.terms)}</small>
        <OnlyIn book={store.book} counties={deal.own_counties()}/>
      </li>
    }
  </ul>
}

view ClashSection(title: Str, book: Book, clashes: [Clash], ...section) {
  if clashes.is_empty() { return }
  <section ...>
    <h3>{title}</h3>
    <ul class="notes">
      for clash in clashes key clash.deals() { <ClashItem book={book} clash={clash}/> }
    </ul>
  </section>
}
