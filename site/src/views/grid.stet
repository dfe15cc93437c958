// The grid of features against papers.
import fields { Fields }
import extra/data_table
import extra/data_table/cells
import ../rules/book { Kind }
import ../rules/cell { Place }
import ../rules/ids { FeatureId, PaperId }
import ../state/desk
import ../state/panel
import ../state/store
import ../state/territory
import ./cell_editor { CellEditor }
import ./grid_cell { GridCell, cell_id }
import ./grid_tools { GridTools, Legend }
import ./headings { FeatureHeading, PaperHeading }

const usual_page_size = 25

data FeatureRow { id: Int, name: Text, kind: Kind }
FeatureRow is Fields

// A paper's column is named by its id.
fn paper_in(field: Str) -> PaperId? { PaperId(try field.to_int()) }

fn first_place(features: [FeatureId], papers: [PaperId]) -> Place? {
  Place { feature: try features.first(), paper: try papers.first() }
}

// Where a key leads from a cell, as it would in a spreadsheet.
fn place_after(place: Place, key: KeyEvent, features: [FeatureId], papers: [PaperId]) -> Place? {
  move = try cells.move_for(key.key, key.ctrl or key.meta, false)
  from = cells.Cell { line: try features.find(place.feature), column: try papers.find(place.paper) }
  to = from.after(move, cells.Cell { line: features.size - 1, column: papers.size - 1 }, 8)
  Place { feature: features[to.line], paper: papers[to.column] }
}

pub view Grid() {
  // The cell that terms are being typed into, and the text that they began with.
  var entry: (Place, Text)? = none

  live features = store.book.features.map((id, feature) => FeatureRow {
    id: Int(id),
    name: feature.name,
    kind: feature.kind,
  })

  live columns = [data_table.column("name", "Feature", width: 156, also_shows: ["kind"])]
    + store.book.papers.map(
      (id, paper) => data_table.column("{Int(id)}", paper.name, has_data: false)
    )

  // A large book has thousands of cells, so its rows come a page at a time.
  live table = data_table.table(@features, row => "{row.id}", @columns)

  live shown_features = @table.matching_rows().map(row => FeatureId(row.id))
  live features_on_page = @table.page.map(row => FeatureId(row.record.id))
  live papers = store.book.papers.keys()

  // Tab stops at one cell, and the arrows reach the rest.
  live tab_stop: Place? = match panel.subject {
    :cell(place) if @features_on_page.has(place.feature) => place
    else => first_place(@features_on_page, @papers)
  }

  // A cell may be opened from the panel, while it's out of sight.
  task show_open_cell {
    restart on panel.subject

    if panel.subject is :cell(place) { bring_into_view(place) }
  }

  fn bring_into_view(place: Place) {
    position = @shown_features.find(place.feature) else return
    page = position / (@table.page_size else return) + 1
    if page != @table.page_number { @table.show(data_table.Query { ..@table.shown_query, page }) }
    Window.scroll_into_view(cell_id(place))
  }

  fn move_from(place: Place, key: KeyEvent) {
    next = place_after(place, key, @shown_features, @papers) else return
    key.prevent_default()
    if panel.subject is not (:paper(_) | :bundle) { panel.open(:cell(next)) }
    bring_into_view(next)
    Window.focus(cell_id(next))
  }

  fn begin_entry(place: Place, text: Str) {
    panel.open(:cell(place))
    if panel.subject == :cell(place) { @entry = (place, text) }
  }

  fn end_entry(place: Place) {
    @entry = none
    Window.focus(cell_id(place))
  }

  if @entry is some((place, text)) and desk.cell_at(place) is not none {
    <CellEditor key={place} place={place} initial={text} on.close={end_entry(place)}/>
  }
  <GridTools><data_table.Search table={@table} label="Find a feature"/></GridTools>
  <data_table.Table
    table={@table}
    label="Features against papers"
    empty="There are no features yet. Add one, and a paper to sell it to."
    cards={false}
    class="territory-grid pin-first"
    style.--papers={@papers.size}
    class.previewing={territory.draft is not none}
  >
    view header(index, column) {
      if paper_in(column.field) is some(paper) {
        <th scope="col"><PaperHeading id={paper}/></th>
      } else {
        <data_table.Header table={@table} index={index} column={column}/>
      }
    }
    view cell(row, field) {
      if paper_in(field) is some(paper) {
        place = Place { feature: FeatureId(row.id), paper }
        <GridCell
          place={place}
          is_tab_stop={@tab_stop == place}
          on.move={move_from(place, value)}
          on.write={begin_entry(place, value)}
        />
      } else {
        <FeatureHeading id={FeatureId(row.id)}/>
      }
    }
  </data_table.Table>
  if @table.page_count > 1 or @shown_features.size > usual_page_size {
    <data_table.Footer table={@table} label="Pages of features"/>
  }
  <Legend/>
}
