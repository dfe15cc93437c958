// One cell in full: its deals, their clashes, and why the offer can or can't be sold there.
import ../rules/cell { Place, pitch_at, shade_for }
import ../rules/opening { Verdict }
import ../state/desk
import ../state/store
import ../wording { terms_text, verdict_text }
import ./cell_pictures { Calendar, Territory }
import ./deal_dialog { DealDialog }
import ./deal_item { DealItem }
import ./parts { OnlyIn, PanelHeader, PaperLink }

pub view CellPanel(place: Place) {
  var is_adding = false
  live found = desk.cell_at(place)

  cell = @found else return

  <PanelHeader
    kicker={store.book.papers[place.paper].name}
    title={store.book.features[place.feature].name}
  >
    <button class="primary" on.click={@is_adding = true}>"Add a deal"</button>
  </PanelHeader>
  if @is_adding {
    start = cell.verdict.start(desk.offer) else desk.offer.start
    <DealDialog
      place={place}
      amending={none}
      initial={desk.offer.terms_from(start)}
      counties={none}
      on.close={@is_adding = false}
    />
  }
  if cell.deals.is_empty() {
    <Prospect title="Selling it here" place={place} verdict={cell.verdict}/>
    <Calendar place={place} cell={cell}/>
    <Territory place={place} cell={cell}/>
  } else {
    <section class="deals">
      <h3>"Signed"</h3>
      <ul class="notes">
        for deal in cell.deals { <DealItem deal={deal}/> }
      </ul>
    </section>
    <Territory place={place} cell={cell}/>
    <Calendar place={place} cell={cell}/>
    <Prospect title="Selling it here again" place={place} verdict={cell.verdict}/>
  }
}

view Prospect(title: Str, place: Place, verdict: Verdict) {
  live obstacles = pitch_at(store.book, place, desk.offer).obstacles(verdict, store.promises)

  <section>
    <h3>{title}</h3>
    <div class="verdict shade-{shade_for(verdict).name}">
      <strong>{verdict_text(verdict)}</strong>
      if verdict.start(desk.offer) is some(start) {
        <span>"{terms_text(desk.offer.terms_from(start))}, is clear throughout."</span>
      } else {
        <span>
          "No start date leaves the whole term clear, since a deal in its way never ends."
        </span>
      }
    </div>
    if not @obstacles.is_empty() {
      <ul class="notes obstacles" aria-label="In the way">
        for promise in @obstacles {
          <li class="note">
            <span><PaperLink book={store.book} promise={promise}/> " is in the way"</span>
            <small>{terms_text(promise.right.terms)}</small>
            <OnlyIn book={store.book} counties={promise.own_counties()}/>
          </li>
        }
      </ul>
    }
  </section>
}
