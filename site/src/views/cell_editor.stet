// The box that opens on a cell when terms are typed into it.
import widgets/floating
import ../rules/book { Deal }
import ../rules/cell { Place }
import ../state/deal_draft { Entry }
import ../state/desk
import ../state/store
import ../typed_counties { read_deal }
import ../wording { place_text, terms_text }
import ./deal_check { CheckAndSave }
import ./grid_cell { cell_id }
import ./parts { OnlyIn }

pub view CellEditor(place: Place, initial: Str, on.close) {
  var typed: Text = initial
  live entry = Entry<Deal>.complete(read_deal(@typed, desk.offer, place, store.book)) catch e {
    Entry<Deal>.refused(e.why)
  }

  fn save() {
    :complete(deal) = copy @entry else return
    if store.change("Deal added.", book => { book.sign(deal) }) { on.close() }
  }

  // The field itself would turn the line breaks in a list of counties into spaces.
  fn paste(pasted: TextEvent) {
    if not pasted.text.has('\n') { return }
    pasted.prevent_default()
    (from, to) = pasted.selection else (@typed.size, @typed.size)
    start = concat([@typed.bytes[..from], pasted.text.lines().join(", ")]).utf8_lossy()
    @typed = concat([start, @typed.bytes[to..]]).utf8_lossy()
    Window.place_caret("typed-terms", start)
  }

  // A stray click neither signs a deal nor throws away what was typed.
  fn dismiss() {
    if @typed == initial or @typed.is_blank() { on.close() } else { Window.focus("typed-terms") }
  }

  <floating.Panel
    id="cell-editor"
    anchor={:element("#{cell_id(place)}")}
    popup_class="cell-editor"
    blocks_page={true}
    on.placed={Window.place_caret("typed-terms", @typed)}
    on.dismiss={dismiss()}
  >
    <form
      on.submit={save()}
      on.keydown.escape={
        event.stop_propagation()
        on.close()
      }
      on.keydown.enter={if event.repeat { event.prevent_default() }}
    >
      <label for="typed-terms">"New deal for {place_text(store.book, place)}"</label>
      <input
        id="typed-terms"
        autofocus
        autocomplete="off"
        spellcheck="false"
        value={edit @typed}
        on.paste={paste(event)}
      />
      match @entry {
        :refused(why) => {
          <p class="reading muted" role="status">{why}</p>
          <p class="muted">"For example: " <code>"6/1/27 for 2 years, print, exclusive"</code></p>
          <p class="muted">
            "It may end with "
            <code>"except"</code>
            " or "
            <code>"only in"</code>
            ", and some counties."
          </p>
        }
        :complete(deal) => {
          <p class="reading" role="status">
            <strong>{terms_text(deal.terms)}</strong> <OnlyIn
              book={store.book}
              counties={deal.counties}
            />
          </p>
        }
      }
      <CheckAndSave entry={@entry} others={store.promises} on.cancel={on.close()}/>
    </form>
  </floating.Panel>
}
