// The form for a new deal, or for changing one.
import time { Date }
import widgets/dialog
import ../rules/calendar { end_of_time, is_plausible }
import ../rules/cell { Place }
import ../rules/clash { broken_by }
import ../rules/ids { DealId }
import ../rules/terms { Media, Terms }
import ../state/store
import ../wording { place_text }
import ./deal_check { DealCheck, SaveButtons }

type Entry = complete(Terms) | incomplete(Text)

fn check_entry(first: Date?, last: Date?, media: Media, is_exclusive: Bool) -> Entry {
  from = first else return :incomplete("Give the first day.")
  to = last else return :incomplete("Give the last day, or tick “No end date”.")
  if not is_plausible(from, to) {
    return :incomplete("Check the year: it has to be from 1900 to 2199.")
  }

  if to < from { return :incomplete("The last day is before the first.") }
  :complete(Terms { first: from, last: to, media, is_exclusive })
}

// `amending` is the deal to change, or none for a new one.
pub view DealDialog(place: Place, amending: DealId?, initial: Terms, on.close) {
  var first: Date? = initial.first
  var last: Date? = if initial.is_open_ended() { none } else { initial.last }
  var is_open_ended = initial.is_open_ended()
  var media = initial.media
  var is_exclusive = initial.is_exclusive

  live entry =
    check_entry(@first, if @is_open_ended { end_of_time } else { @last }, @media, @is_exclusive)
  live others = store.promises.filter(promise => promise.deal != amending)

  fn save() {
    :complete(terms) = @entry else return
    deal = place.deal(terms)
    is_saved = if amending is some(id) {
      store.change("Deal changed.", book => book.amend(id, deal.terms))
    } else {
      store.change("Deal added.", book => { book.sign(deal) })
    }

    if is_saved { on.close() }
  }

  <dialog.AlertDialog aria-label="Deal" on.close={on.close()}>
    <form on.submit={save()}>
      <h2>{place_text(store.book, place)}</h2>
      <div class="dates">
        <label>"First day" <input type="date" value={edit @first}/></label>
        <label>"Last day" <input type="date" disabled={@is_open_ended} value={edit @last}/></label>
      </div>
      <label><input type="checkbox" checked={edit @is_open_ended}/>"No end date"</label>
      <label>
        "Use"
        <select value={edit @media}>
          for choice in Media.all { <option value={choice.name}>{choice.label}</option> }
        </select>
      </label>
      <label>
        <input type="checkbox" checked={edit @is_exclusive}/>"Exclusive in this paper’s counties"
      </label>
      match @entry {
        :incomplete(problem) => {
          <p class="problem" role="status">{problem}</p>
          <SaveButtons can_save={false} has_clash={false} on.cancel={on.close()}/>
        }
        :complete(terms) => {
          right = store.book.right_for(place.deal(terms))
          broken = broken_by(right, @others)
          <div role="status"><DealCheck right={right} broken={broken}/></div>
          <SaveButtons can_save={true} has_clash={not broken.is_empty()} on.cancel={on.close()}/>
        }
      }
    </form>
  </dialog.AlertDialog>
}
