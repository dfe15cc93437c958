// One cell of the grid.
import icons { Icon }
import ../rules/cell { Cell, Place }
import ../rules/clash { Promise }
import ../rules/terms { includes, shared_media }
import ../state/desk { is_current, is_shown }
import ../state/panel
import ../state/store
import ../state/territory
import ../state/trial
import ../wording {
  cell_text, county_count_text, date_text, place_text, short_span_text, terms_text,
}

pub fn cell_id(place: Place) -> HtmlName { "cell-{Int(place.feature)}-{Int(place.paper)}" }

pub view GridCell(place: Place, is_tab_stop: Bool, on.move: KeyEvent, on.write: Text) {
  live found = desk.cell_at(place)

  fn write_first_clear_term() { on.write(terms_text(desk.first_clear_terms(place))) }

  // As in a spreadsheet, a letter or a digit begins an entry, and so do Enter and F2.
  fn press(key: KeyEvent) {
    if panel.subject == :bundle { return on.move(key) }
    is_character =
      key.key.char_count() == 1 and key.key != " " and not (key.ctrl or key.meta or key.alt)
    if not (is_character or key.key is "Enter" | "F2") { return on.move(key) }
    key.prevent_default()
    if key.repeat { return }
    if is_character { on.write(key.key) } else { write_first_clear_term() }
  }

  cell = @found else return

  <button
    id={cell_id(place)}
    class="plain cell shade-{cell.shade.name}"
    class.related={panel.related.has(place)}
    tabindex={if is_tab_stop { 0 } else { -1 }}
    aria-current={panel.subject == :cell(place)}
    aria-label="{place_text(store.book, place)}: {cell_text(cell)}"
    aria-pressed={if panel.subject == :bundle { trial.has(place) } else { none }}
    on.click={panel.pick(place)}
    on.dblclick={if panel.subject != :bundle { write_first_clear_term() }}
    on.keydown={press(event)}
  >
    <Contents cell={cell}/>
  </button>
}

// A paper that has a feature online may still buy it for print, and the other way round.
fn has_other_medium_free(cell: Cell) -> Bool {
  cell.verdict == :available
    and cell.deals.all(
      deal => not is_current(deal) or shared_media(deal.right.terms.media, desk.offer.media) is none
    )
}

view Contents(cell: Cell) {
  match cell.shade {
    :clash => {
      <b class="flag"><Icon name={icons.zap}/>"Clash"</b>
      for deal in cell.deals if is_shown(deal, territory.promises) {
        <Stub deal={deal}/>
      }
    }
    :sold => {
      for deal in cell.deals if is_current(deal) { <Stub deal={deal}/> }
      if has_other_medium_free(cell) {
        <small class="extra shade-available">"{desk.offer.media.label} available"</small>
      }
    }
    else => {
      match cell.verdict {
        :available => <span>"Available"</span>
        :opens(start) => <span>"Opens " <b>{date_text(start)}</b></span>
        :blocked => <span>"Blocked"</span>
      }
      if cell.is_partly_clear() {
        <small class="clear-count">"{cell.clear.size} of {cell.served} clear"</small>
      }
    }
  }
}

view Stub(deal: Promise) {
  terms = deal.right.terms

  <span class="stub" class.exclusive={terms.is_exclusive}>
    <span>
      if terms.is_exclusive { "Exclusive" } else { "Non-excl." }
      if includes(terms.media, :print) { <Icon name={icons.newspaper} data-medium="print"/> }
      if includes(terms.media, :online) { <Icon name={icons.globe} data-medium="online"/> }
    </span>
    <small>{short_span_text(terms)}</small>
    if deal.own_counties() is some(own) { <small>{county_count_text(own)}</small> }
  </span>
}
