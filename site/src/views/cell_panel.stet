// One cell in full: its deals, their clashes, and why the offer can or can't be sold there.
import icons { Icon }
import widgets/dialog
import ../rules/cell { Cell, Place, pitch_at, place_of, rivals_of, shade_for }
import ../rules/clash { Promise, are_neighbors, overlap }
import ../rules/opening { Verdict }
import ../state/desk
import ../state/store
import ../wording { overlap_text, rights_text, span_text, terms_text, verdict_text }
import ./parts { PanelHeader, PaperLink }
import ../ruler { ruler_for }
import ./timeline { Lane, Timeline, lane_for, offer_lanes }
import ../rules/ids { CountyId }
import ./county_map { CountyMap, Tint, patches_around }
import ./deal_dialog { DealDialog }

pub view CellPanel(place: Place) {
  var is_adding = false
  live found = desk.cell_at(place)

  cell = @found else return

  <PanelHeader
    kicker={store.book.papers[place.paper].name}
    title={store.book.features[place.feature].name}
  >
    <button class="primary" on.click={@is_adding = true}>"Add a deal"</button>
  </PanelHeader>
  if @is_adding {
    start = cell.verdict.start(desk.offer) else desk.offer.start
    <DealDialog
      place={place}
      amending={none}
      initial={desk.offer.terms_from(start)}
      on.close={@is_adding = false}
    />
  }
  if cell.deals.is_empty() {
    <Prospect title="Selling it here" place={place} verdict={cell.verdict}/>
    <Calendar place={place} cell={cell}/>
    <Territory place={place} cell={cell}/>
  } else {
    <section class="deals">
      <h3>"Signed"</h3>
      <ul class="notes">
        for deal in cell.deals { <DealItem deal={deal}/> }
      </ul>
    </section>
    <Territory place={place} cell={cell}/>
    <Calendar place={place} cell={cell}/>
    <Prospect title="Selling it here again" place={place} verdict={cell.verdict}/>
  }
}

view DealItem(deal: Promise) {
  var is_editing = false
  live rivals = rivals_of(deal, store.promises)

  action delete() {
    skip if running

    id = deal.deal
    if await dialog.confirm(
      "Delete this deal?",
      detail: terms_text(deal.right.terms),
      accept: "Delete deal",
      is_destructive: true,
    ) {
      store.change("Deal deleted.", book => book.remove_deal(id))
    }
  }

  terms = deal.right.terms

  if @is_editing {
    <DealDialog
      place={place_of(deal)}
      amending={deal.deal}
      initial={terms}
      on.close={@is_editing = false}
    />
  }
  <li class="note" class.clash={not @rivals.is_empty()}>
    <div class="note-buttons">
      <button
        class="ghost icon small"
        aria-label="Edit {terms_text(terms)}"
        data-tip="Edit"
        on.click={@is_editing = true}
      >
        <Icon name={icons.pencil}/>
      </button>
      <button
        class="ghost icon small"
        aria-label="Delete {terms_text(terms)}"
        data-tip="Delete"
        on.click={delete()}
      >
        <Icon name={icons.trash_2}/>
      </button>
    </div>
    <strong>{rights_text(terms)}</strong>
    <span>
      {span_text(terms.first, terms.last)} if terms.last < store.today { " (ended)" }
    </span>
    for rival in @rivals {
      <p class="rival">
        "Clashes with " <PaperLink book={store.book} promise={rival}/>
        <small>{overlap_text(store.book, overlap(deal.right, rival.right))}</small>
      </p>
    }
  </li>
}

view Prospect(title: Str, place: Place, verdict: Verdict) {
  live obstacles = pitch_at(store.book, place, desk.offer).obstacles(verdict, store.promises)

  <section>
    <h3>{title}</h3>
    <div class="verdict shade-{shade_for(verdict).name}">
      <strong>{verdict_text(verdict)}</strong>
      if verdict.start(desk.offer) is some(start) {
        <span>"{terms_text(desk.offer.terms_from(start))}, is clear throughout."</span>
      } else {
        <span>
          "No start date leaves the whole term clear, since a deal in its way never ends."
        </span>
      }
    </div>
    if not @obstacles.is_empty() {
      <ul class="notes obstacles" aria-label="In the way">
        for promise in @obstacles {
          <li class="note">
            <span><PaperLink book={store.book} promise={promise}/> " is in the way"</span>
            <small>{terms_text(promise.right.terms)}</small>
          </li>
        }
      </ul>
    }
  </section>
}

// The feature's deals in this paper and in those that overlap it, with the offer beneath them.
view Calendar(place: Place, cell: Cell) {
  live pitch = pitch_at(store.book, place, desk.offer)
  live nearby = store.promises.filter(promise => {
    promise.right.feature == place.feature
      and are_neighbors(promise.right.counties, @pitch.counties)
  })

  live offered = offer_lanes(desk.offer, cell.verdict)
  live must_show = cell.deals + @pitch.obstacles(cell.verdict, store.promises)
  live scale = ruler_for(
    store.today,
    @must_show.map(deal => deal.right.terms) + @offered.map(lane => lane.terms),
  )

  fn lane_of(promise: Promise) -> Lane {
    paper = store.book.papers[promise.paper].name
    if not rivals_of(promise, @nearby).is_empty() { return lane_for(promise, paper, tone: :clash) }
    if promise.paper == place.paper or @pitch.competes_with(promise.right) {
      return lane_for(promise, paper)
    }

    lane_for(promise, paper, tone: :harmless)
  }

  <section>
    <h3>"When"</h3>
    <Timeline scale={@scale} lanes={@nearby.map(promise => lane_of(promise)) + @offered}/>
  </section>
}

view Territory(place: Place, cell: Cell) {
  live pitch = pitch_at(store.book, place, desk.offer)
  live contested = cell.deals
    .flat_map(deal => rivals_of(deal, store.promises))
    .flat_map(rival => rival.right.counties)

  // A sold cell is nearly always in its own way, which would color the whole territory.
  live held = @pitch.obstacles(cell.verdict, store.promises)
    .filter(promise => promise.paper != place.paper)
    .flat_map(promise => promise.right.counties)

  fn tint_of(county: CountyId) -> Tint {
    if not @pitch.counties.has(county) { return :outside }
    if @contested.has(county) { return :contested }
    if @held.has(county) { :waiting } else { :served }
  }

  <section>
    <h3>"Where"</h3>
    <CountyMap patches={patches_around(store.book, @pitch.counties, county => tint_of(county))}/>
  </section>
}
