// The grid of features against papers.
import fields { Fields }
import extra/data_table
import ../rules/book { Kind }
import ../rules/cell { Shade }
import ../rules/ids { FeatureId, PaperId }
import ../state/desk
import ../state/store
import ./grid_cell { GridCell }

data FeatureRow { id: Int, name: Text, kind: Kind }
FeatureRow is Fields

// A paper's column is named by its id.
fn paper_in(field: Str) -> PaperId? { PaperId(try field.to_int()) }

pub view Grid() {
  live features = store.book.features.map((id, feature) => FeatureRow {
    id: Int(id),
    name: feature.name,
    kind: feature.kind,
  })

  live columns = [data_table.column("name", "Feature", width: 156, also_shows: ["kind"])]
    + store.book.papers.map(
      (id, paper) => data_table.column("{Int(id)}", paper.name, width: 106, has_data: false)
    )

  live table = data_table.table(@features, row => "{row.id}", @columns, is_paged: false)

  <div class="grid-tools">
    <data_table.Search table={@table} label="Find a feature"/>
    <Legend/>
  </div>
  <data_table.Table
    table={@table}
    label="Features against papers"
    cards={false}
    class="territory-grid pin-first"
  >
    view header(index, column) {
      if paper_in(column.field) is some(paper) {
        <th scope="col"><PaperHeading id={paper}/></th>
      } else {
        <data_table.Header table={@table} index={index} column={column}/>
      }
    }
    view cell(row, field) {
      if paper_in(field) is some(paper) {
        <GridCell feature={FeatureId(row.id)} paper={paper}/>
      } else {
        <div class="heading"><strong>{row.name}</strong><small>{row.kind.label}</small></div>
      }
    }
  </data_table.Table>
}

view PaperHeading(id: PaperId) {
  paper = store.book.papers.get(id) else return

  <div class="heading">
    <strong>{paper.name}</strong>
    <small>{paper.counties.size.with_noun("county", "counties")}</small>
  </div>
}

view Legend() {
  <ul class="legend" aria-label="Cells of each kind">
    for shade in Shade.all {
      count = desk.rows.values().sum(row => row.count((_, cell) => cell.shade == shade))
      <li><span class="swatch shade-{shade.name}"></span>"{shade.label} " <b>"{count}"</b></li>
    }
  </ul>
}
