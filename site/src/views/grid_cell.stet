// One cell of the grid.
import icons { Icon }
import ../rules/cell { Cell }
import ../rules/ids { FeatureId, PaperId }
import ../rules/terms { Terms, includes }
import ../state/desk
import ../wording { date_text, short_span_text }

pub fn cell_id(feature: FeatureId, paper: PaperId) -> HtmlName {
  "cell-{Int(feature)}-{Int(paper)}"
}

pub view GridCell(feature: FeatureId, paper: PaperId) {
  live found = desk.rows.get(feature)?.get(paper)

  cell = @found else return

  <div id={cell_id(feature, paper)} class="cell shade-{cell.shade.name}">
    <Contents cell={cell}/>
  </div>
}

view Contents(cell: Cell) {
  match cell.shade {
    :clash => {
      <b class="flag"><Icon name={icons.zap}/>"Clash"</b>
      for deal in cell.deals { <Stub terms={deal.right.terms}/> }
    }
    :sold => for deal in cell.deals if deal.right.terms.last >= desk.offer.start {
      <Stub terms={deal.right.terms}/>
    }
    else => match cell.verdict {
      :available => <span>"Available"</span>
      :opens(start) => <span>"Opens " <b>{date_text(start)}</b></span>
      :blocked => <span>"Blocked"</span>
    }
  }
}

view Stub(terms: Terms) {
  <span class="stub" class.exclusive={terms.is_exclusive}>
    <span>
      if terms.is_exclusive { "Exclusive" } else { "Non-excl." }
      if includes(terms.media, :print) { <Icon name={icons.newspaper} data-medium="print"/> }
      if includes(terms.media, :online) { <Icon name={icons.globe} data-medium="online"/> }
    </span>
    <small>{short_span_text(terms)}</small>
  </span>
}
