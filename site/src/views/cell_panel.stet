// One cell in full: its deals, their clashes, and why the offer can or can't be sold there.
import ../rules/cell { Cell, Place, pitch_at, shade_for }
import ../rules/own_counties { OwnCounties, as_own }
import ../rules/terms { Terms }
import ../state/desk
import ../state/store
import ../wording { no_start_text, terms_text, verdict_text }
import ./cell_pictures { Calendar, Territory }
import ./deal_dialog { DealDialog }
import ./deal_item { DealItem }
import ./parts { ClearCounties, OnlyIn, PanelHeader, PaperLink }

pub view CellPanel(place: Place) {
  // What the form for a new deal was filled in with, while that's open.
  var adding: (Terms, OwnCounties?)? = none
  live found = desk.cell_at(place)

  fn add_deal() { @adding = (desk.first_clear_terms(place), none) }

  fn sell_where_clear(cell: Cell) { @adding = (desk.offer.terms(), as_own(cell.clear)) }

  cell = @found else return

  <PanelHeader
    kicker={store.book.papers[place.paper].name}
    title={store.book.features[place.feature].name}
  >
    <button class="primary" on.click={add_deal()}>"Add a deal"</button>
  </PanelHeader>
  if @adding is some((terms, counties)) {
    <DealDialog
      place={place}
      amending={none}
      initial={terms}
      counties={counties}
      on.close={@adding = none}
    />
  }
  if cell.deals.is_empty() {
    <Prospect title="Selling it here" place={place} cell={cell} on.sell={sell_where_clear(cell)}/>
    <Calendar place={place} cell={cell}/>
    <Territory place={place} cell={cell}/>
  } else {
    <section class="deals">
      <h3>"Signed"</h3>
      <ul class="notes">
        for deal in cell.deals { <DealItem deal={deal}/> }
      </ul>
    </section>
    <Territory place={place} cell={cell}/>
    <Calendar place={place} cell={cell}/>
    <Prospect
      title="Selling it here again"
      place={place}
      cell={cell}
      on.sell={sell_where_clear(cell)}
    />
  }
}

view Prospect(title: Str, place: Place, cell: Cell, on.sell) {
  live obstacles = pitch_at(store.book, place, desk.offer).obstacles(cell.verdict, store.promises)

  verdict = cell.verdict

  <section>
    <h3>{title}</h3>
    <div class="verdict shade-{shade_for(verdict).name}">
      <strong>{verdict_text(verdict)}</strong>
      if verdict.start(desk.offer) is some(start) {
        <span>"{terms_text(desk.offer.terms_from(start))}, is clear throughout."</span>
      } else {
        <span>
          "{no_start_text(desk.offer.starts_on)} leaves the whole term clear, "
          "since a deal in its way never ends."
        </span>
      }
    </div>
    if cell.is_partly_clear() {
      <ClearCounties book={store.book} clear={cell.clear} served={cell.served} offer={desk.offer}>
        <button class="small" on.click={on.sell()}>"Sell it just there…"</button>
      </ClearCounties>
    }
    if not @obstacles.is_empty() {
      <ul class="notes obstacles" aria-label="In the way">
        for promise in @obstacles {
          <li class="note">
            <span><PaperLink book={store.book} promise={promise}/> " is in the way"</span>
            <small>{terms_text(promise.right.terms)}</small>
            <OnlyIn book={store.book} counties={promise.own_counties()}/>
          </li>
        }
      </ul>
    }
  </section>
}
