// Every deal in one table, to sort, filter and take away as a spreadsheet.
import browser
import csv
import fields { Fields }
import icons { Icon }
import time { Date }
import extra/data_table { DataTable, FilterOption, column }
import ../rules/cell { Place, rivals_of }
import ../rules/clash { Promise }
import ../rules/ids { FeatureId, PaperId }
import ../state/clock
import ../state/panel
import ../state/store
import ../wording { alphabetical, date_text, exclusivity_text }

table Status | label: Str | tone: Literal {
  clash      | "Clash"    | "danger"
  running    | "Running"  | "success"
  upcoming   | "Upcoming" | "primary"
  ended      | "Ended"    | "muted"
}

// An open-ended deal has no last day, which sorts it after the rest.
data Contract {
  id: Int,
  feature_id: Int,
  paper_id: Int,
  feature: Text,
  paper: Text,
  rights: Text,
  media: Text,
  first: Date,
  last: Date?,
  status: Status,
  counties: Text,
}

Contract is Fields

fn status_of(promise: Promise) -> Status {
  terms = promise.right.terms
  if not rivals_of(promise, store.promises).is_empty() { return :clash }
  if terms.last < clock.today { return :ended }
  if terms.first > clock.today { :upcoming } else { :running }
}

fn contract_for(promise: Promise) -> Contract {
  terms = promise.right.terms
  Contract {
    id: Int(promise.deal),
    feature_id: Int(promise.right.feature),
    paper_id: Int(promise.paper),
    feature: store.book.features[promise.right.feature].name,
    paper: store.book.papers[promise.paper].name,
    rights: exclusivity_text(terms.is_exclusive),
    media: terms.media.label,
    first: terms.first,
    last: if terms.is_open_ended() { none } else { terms.last },
    status: status_of(promise),
    counties: alphabetical(store.book, promise.own_counties() else [])
      .map(id => store.book.counties[id].name)
      .join("; "),
  }
}

fn Contract.place(self) -> Place {
  Place { feature: FeatureId(@feature_id), paper: PaperId(@paper_id) }
}

fn spreadsheet_of(contracts: [Contract]) -> Text {
  var sheet = csv.Writer.for_people(',')
  sheet.write_row([
    "Feature", "Paper", "Rights", "Use", "First day", "Last day", "Status", "Counties",
  ])
  for it in contracts {
    last = if it.last is some(day) { "{day}" } else { "" }
    sheet.write_row([
      it.feature,
      it.paper,
      it.rights,
      it.media,
      "{it.first}",
      last,
      it.status.label,
      it.counties,
    ])
  }

  sheet.take_text()
}

pub view Contracts() {
  live contracts = store.promises.map(promise => contract_for(promise))
  live columns = [
    column("feature", "Feature"),
    column("paper", "Paper", filter: true),
    column("rights", "Rights", filter: true),
    column("media", "Use"),
    column("first", "First day"),
    column("last", "Last day"),
    column("status", "Status", options: Status.all.map(it => FilterOption {
      value: it.name,
      label: it.label,
    })),
    column("counties", "Counties", cell_class: "wrap"),
  ]

  live table = data_table.table(@contracts, it => "{it.id}", @columns, default_sort: "last")

  fn download() {
    Files.download(File([spreadsheet_of(@table.matching_rows())], "contracts.csv"))
  }

  <DataTable
    table={@table}
    label="Contracts"
    empty="No deals have been signed yet."
    class="contracts"
  >
    view buttons() {
      <button on.click={download()}><Icon name={icons.download}/>"Download CSV"</button>
    }
    view cell(it, field) {
      match field {
        "feature" => <button
          class="link"
          aria-label="Open {it.feature}, {it.paper}"
          on.click={panel.open(:cell(it.place()))}
        >
          {it.feature}
        </button>
        "first" => "{date_text(it.first)}"
        "last" => if it.last is some(day) { {date_text(day)} } else { "No end date" }
        "status" => <span class="badge {it.status.tone}">{it.status.label}</span>
        else => "{@table.cell_text(it, field)}"
      }
    }
  </DataTable>
}
