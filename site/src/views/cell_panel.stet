// One cell in full: its deals, their clashes, and why the offer can or can't be sold there.
import ../rules/cell { Place, pitch_at, rivals_of, shade_for }
import ../rules/clash { Promise, overlap }
import ../rules/opening { Verdict }
import ../state/desk
import ../state/store
import ../wording { overlap_text, rights_text, span_text, terms_text, verdict_text }
import ./parts { PanelHeader, PaperLink }

pub view CellPanel(place: Place) {
  live found = desk.cell_at(place)

  cell = @found else return

  <PanelHeader
    kicker={store.book.papers[place.paper].name}
    title={store.book.features[place.feature].name}
  />
  if not cell.deals.is_empty() {
    <section class="deals">
      <h3>"Signed"</h3>
      <ul class="notes">
        for deal in cell.deals { <DealItem deal={deal}/> }
      </ul>
    </section>
  }
  <Prospect place={place} verdict={cell.verdict} has_deals={not cell.deals.is_empty()}/>
}

view DealItem(deal: Promise) {
  live rivals = rivals_of(deal, store.promises)

  terms = deal.right.terms

  <li class="note" class.clash={not @rivals.is_empty()}>
    <strong>{rights_text(terms)}</strong>
    <span>
      {span_text(terms.first, terms.last)} if terms.last < store.today { " (ended)" }
    </span>
    for rival in @rivals {
      <p class="rival">
        "Clashes with " <PaperLink book={store.book} promise={rival}/>
        <small>{overlap_text(store.book, overlap(deal.right, rival.right))}</small>
      </p>
    }
  </li>
}

view Prospect(place: Place, verdict: Verdict, has_deals: Bool) {
  live obstacles = pitch_at(store.book, place, desk.offer).obstacles(verdict, store.promises)

  <section>
    <h3>
      if has_deals { "Selling it here again" } else { "Selling it here" }
    </h3>
    <div class="verdict shade-{shade_for(verdict).name}">
      <strong>{verdict_text(verdict)}</strong>
      if verdict.start(desk.offer) is some(start) {
        <span>"{terms_text(desk.offer.terms_from(start))}, is clear throughout."</span>
      } else {
        <span>
          "No start date leaves the whole term clear, since a deal in its way never ends."
        </span>
      }
    </div>
    if not @obstacles.is_empty() {
      <ul class="notes obstacles" aria-label="In the way">
        for promise in @obstacles {
          <li class="note">
            <span><PaperLink book={store.book} promise={promise}/> " is in the way"</span>
            <small>{terms_text(promise.right.terms)}</small>
          </li>
        }
      </ul>
    }
  </section>
}
