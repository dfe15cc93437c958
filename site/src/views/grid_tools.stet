// What's round the grid: its search and its buttons above, and its key below.
import icons { Icon }
import ../rules/book { Feature }
import ../rules/cell { Shade }
import ../state/desk
import ../state/panel
import ../state/store
import ./feature_dialog { FeatureDialog }

pub view GridTools(children: view()) {
  var is_adding_feature = false

  <div class="grid-tools">
    <div class="search">children()</div>
    <div class="row">
      <button
        disabled={store.book.papers.is_empty() or store.book.features.is_empty()}
        on.click={panel.open_bundle()}
      >
        <Icon name={icons.layers}/>"Try a bundle"
      </button>
      <button aria-label="Add a feature" on.click={@is_adding_feature = true}>
        <Icon name={icons.plus}/>"Feature"
      </button>
      <button aria-label="Add a paper" on.click={panel.open(:paper(none))}>
        <Icon name={icons.plus}/>"Paper"
      </button>
    </div>
  </div>
  if @is_adding_feature {
    <FeatureDialog
      id={none}
      initial={Feature { name: "", kind: :comic }}
      on.close={@is_adding_feature = false}
    />
  }
}

// A new paper has no column until it's saved, so its cells aren't counted.
pub view Legend() {
  <div class="key">
    <ul class="legend counts" aria-label="Cells of each kind">
      for shade in Shade.all {
        count = desk.rows.values().sum(
          row => row.count((paper, cell) => cell.shade == shade and store.book.papers.has(paper))
        )
        <li><span class="swatch shade-{shade.name}"></span>"{shade.label} " <b>"{count}"</b></li>
      }
    </ul>
    <ul class="legend muted" aria-label="Icons">
      <li>"Clear: counties free for this offer"</li>
      <li><Icon name={icons.newspaper}/>"print"</li>
      <li><Icon name={icons.globe}/>"online"</li>
    </ul>
  </div>
}
