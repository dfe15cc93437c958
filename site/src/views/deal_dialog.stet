// The form for a new deal, or for changing one.
import time { Date }
import widgets/dialog
import ../rules/book { Deal }
import ../rules/calendar { end_of_time, is_plausible }
import ../rules/cell { Place }
import ../rules/clash { Right, broken_by, clashing_counties }
import ../rules/ids { CountyId, DealId }
import ../rules/reconcile { reconciled, reconciled_own_counties }
import ../rules/merger { counties_now }
import ../rules/own_counties { OwnCounties, as_own, once_each }
import ../rules/terms { Media, Terms }
import ../state/store
import ../wording { counties_text, place_text, year_advice }
import ./deal_check { DealCheck, SaveButtons }
import ./deal_counties { DealCounties }

type Entry<T> = complete(T) | incomplete(Text)

// The last day is kept while "No end date" is ticked, in case that was a slip.
data Ending { last: Date?, is_open: Bool }
data Form { first: Date?, ending: Ending, media: Media, is_exclusive: Bool }

fn form_for(terms: Terms) -> Form {
  is_open = terms.is_open_ended()
  Form {
    first: terms.first,
    ending: Ending { last: if is_open { none } else { terms.last }, is_open },
    media: terms.media,
    is_exclusive: terms.is_exclusive,
  }
}

fn Form.follow(edit self, was: Form, now: Form) {
  self = Form {
    first: reconciled(@first, was.first, now.first),
    ending: reconciled(@ending, was.ending, now.ending),
    media: reconciled(@media, was.media, now.media),
    is_exclusive: reconciled(@is_exclusive, was.is_exclusive, now.is_exclusive),
  }
}

fn Form.entry(self) -> Entry<Terms> {
  first = @first else return :incomplete("Give the first day.")
  ending = if @ending.is_open { end_of_time } else { @ending.last }
  last = ending else return :incomplete("Give the last day, or tick “No end date”.")
  if not is_plausible(first, last) { return :incomplete(year_advice) }

  if last < first { return :incomplete("The last day is before the first.") }
  :complete(Terms { first, last, media: @media, is_exclusive: @is_exclusive })
}

// `amending` is the deal to change, or none for a new one.
pub view DealDialog(
  place: Place,
  amending: DealId?,
  initial: Terms,
  counties: OwnCounties?,
  on.close,
) {
  var form = form_for(initial)
  var ticked: List<CountyId>? = counties
  var was = initial

  task follow_other_tabs {
    run while amending is not none
    restart on initial

    @form.follow(form_for(@was), form_for(initial))
    @was = initial
  }

  // The book as it was when the ticks were last checked against it.
  var checked_in = store.book

  // Counties that were ticked when they left the map, in words.
  var lost: Text? = none

  fn as_now(named: [CountyId]) -> List<CountyId> { counties_now(named, @checked_in, store.book) }

  task follow_the_counties {
    restart on store.book

    gone = (@ticked else []).filter(county => not store.book.counties.has(county))
    if not gone.is_empty() { @lost = counties_text(@checked_in, gone) }
    @ticked = @ticked.map(own => as_now(own))
    if amending is some(id)
        and @checked_in.deals.get(id) is some(before)
        and store.book.deals.get(id) is some(saved) {
      @ticked = reconciled_own_counties(
        @ticked,
        before.counties.map(own => as_now(own)),
        saved.counties,
        as_now(@checked_in.papers[before.paper].counties),
      )
    }

    @checked_in = store.book
  }

  live territory: List<CountyId> = store.book.papers.get(place.paper)?.counties else []

  // A tick stays even if another tab drops that county from the paper, as a saved one would.
  live choices = once_each((counties else []) + @territory + (@ticked else []))
    .filter(county => store.book.counties.has(county))
  live others = store.promises.filter(promise => promise.deal != amending)

  live clashing: List<CountyId> = if @form.entry() is :complete(terms) {
    clashing_counties(Right { feature: place.feature, counties: @choices, terms }, @others)
  } else {
    []
  }

  live entry: Entry<Deal> = match @form.entry() {
    :complete(terms) => deal_on(terms)
    :incomplete(problem) => :incomplete(problem)
  }

  fn deal_on(terms: Terms) -> Entry<Deal> {
    chosen = @ticked else return :complete(place.deal(terms, none))
    own = as_own(@choices.filter(county => chosen.has(county)))
      else return :incomplete("Tick at least one county.")
    :complete(place.deal(terms, own))
  }

  fn save() {
    :complete(deal) = copy @entry else return
    is_saved = if amending is some(id) {
      store.change("Deal changed.", book => book.amend(id, deal.terms, deal.counties))
    } else {
      store.change("Deal added.", book => { book.sign(deal) })
    }

    if is_saved { on.close() }
  }

  <dialog.AlertDialog class="deal-form" aria-label="Deal" on.close={on.close()}>
    <form on.submit={save()}>
      <h2>{place_text(store.book, place)}</h2>
      <div class="dates">
        <label>"First day" <input type="date" value={edit @form.first}/></label>
        <label>
          "Last day"
          <input type="date" disabled={@form.ending.is_open} value={edit @form.ending.last}/>
        </label>
      </div>
      <label><input type="checkbox" checked={edit @form.ending.is_open}/>"No end date"</label>
      <label>
        "Use"
        <select value={edit @form.media}>
          for choice in Media.all { <option value={choice.name}>{choice.label}</option> }
        </select>
      </label>
      <label>
        <input type="checkbox" checked={edit @form.is_exclusive}/>
        if @ticked is none {
          "Exclusive in this paper’s counties"
        } else {
          "Exclusive in its own counties"
        }
      </label>
      <DealCounties
        ticked={edit @ticked}
        initial={counties else @territory}
        choices={@choices}
        clashing={@clashing}
      />
      if @lost is some(names) {
        <p class="warning" role="alert">"The map no longer has {names}, so check the ticks."</p>
      }
      match @entry {
        :incomplete(problem) => {
          <p class="problem" role="status">{problem}</p>
          <SaveButtons can_save={false} has_clash={false} on.cancel={on.close()}/>
        }
        :complete(deal) => {
          right = store.book.right_for(deal)
          broken = broken_by(right, @others)
          <div role="status"><DealCheck right={right} broken={broken}/></div>
          <SaveButtons can_save={true} has_clash={not broken.is_empty()} on.cancel={on.close()}/>
        }
      }
    </form>
  </dialog.AlertDialog>
}
