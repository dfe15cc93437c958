// The form for a new deal, or for changing one.
import widgets/dialog
import ../rules/book { Deal }
import ../rules/cell { Place }
import ../rules/clash { Right, clashing_counties }
import ../rules/ids { CountyId, DealId }
import ../rules/own_counties { OwnCounties, as_own, once_each }
import ../rules/terms { Media, Terms }
import ../state/deal_draft { DealDraft, Entry, TermsDraft }
import ../state/other_tabs { watch_book }
import ../state/store
import ../wording { place_text }
import ./deal_check { CheckAndSave }
import ./deal_counties { DealCounties }

// `amending` is the deal to change, or none for a new one.
pub view DealDialog(
  place: Place,
  amending: DealId?,
  initial: Terms,
  counties: OwnCounties?,
  on.close,
) {
  var draft = DealDraft { terms: TermsDraft(initial), ticked: counties }
  live watcher = watch_book(on.change: @draft.reconcile(amending, value))

  // This spares working out the choices again when only the terms have changed.
  live ticked = @draft.ticked
  live territory: List<CountyId> = store.book.papers.get(place.paper)?.counties else []

  // A tick stays even if another tab drops that county from the paper, as a saved one would.
  live choices = once_each((counties else []) + @territory + (@ticked else []))
    .filter(county => store.book.counties.has(county))
  live others = store.promises.filter(promise => promise.deal != amending)

  live clashing: List<CountyId> = if @draft.terms.entry() is :complete(terms) {
    clashing_counties(Right { feature: place.feature, counties: @choices, terms }, @others)
  } else {
    []
  }

  live entry: Entry<Deal> = match @draft.terms.entry() {
    :complete(terms) => deal_on(terms)
    :refused(problem) => :refused(problem)
  }

  fn deal_on(terms: Terms) -> Entry<Deal> {
    chosen = @ticked else return :complete(place.deal(terms, none))
    own = as_own(@choices.filter(county => chosen.has(county)))
      else return :refused("Tick at least one county.")
    :complete(place.deal(terms, own))
  }

  fn save() {
    :complete(deal) = copy @entry else return
    is_saved = if amending is some(id) {
      store.change("Deal changed.", book => book.amend(id, deal.terms, deal.counties))
    } else {
      store.change("Deal added.", book => { book.sign(deal) })
    }

    if is_saved { on.close() }
  }

  <dialog.AlertDialog class="deal-form" aria-label="Deal" on.close={on.close()}>
    <form on.submit={save()}>
      <h2>{place_text(store.book, place)}</h2>
      <div class="dates">
        <label>"First day" <input type="date" value={edit @draft.terms.first}/></label>
        <label>
          "Last day"
          <input
            type="date"
            disabled={@draft.terms.ending.is_open}
            value={edit @draft.terms.ending.last}
          />
        </label>
      </div>
      <label>
        <input type="checkbox" checked={edit @draft.terms.ending.is_open}/>"No end date"
      </label>
      <label>
        "Use"
        <select value={edit @draft.terms.media}>
          for choice in Media.all { <option value={choice.name}>{choice.label}</option> }
        </select>
      </label>
      <label>
        <input type="checkbox" checked={edit @draft.terms.is_exclusive}/>
        if @ticked is none {
          "Exclusive in this paper’s counties"
        } else {
          "Exclusive in its own counties"
        }
      </label>
      <DealCounties
        ticked={edit @draft.ticked}
        initial={counties else @territory}
        choices={@choices}
        clashing={@clashing}
      />
      if @draft.lost is some(names) {
        <p class="warning" role="alert">"The map no longer has {names}, so check the ticks."</p>
      }
      if @entry is :refused(problem) { <p class="problem" role="status">{problem}</p> }
      <CheckAndSave entry={@entry} others={@others} is_announced={true} on.cancel={on.close()}/>
    </form>
  </dialog.AlertDialog>
}
