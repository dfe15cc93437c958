// The headings of the grid's rows and columns, each of which opens what it names.
import icons { Icon }
import ../rules/ids { FeatureId, PaperId }
import ../state/panel
import ../state/store
import ../state/territory
import ../wording { counties_text }
import ./feature_dialog { FeatureDialog }

pub view FeatureHeading(id: FeatureId) {
  var is_editing = false

  feature = store.book.features.get(id) else return

  <button class="plain heading" aria-label="Edit {feature.name}" on.click={@is_editing = true}>
    <strong>{feature.name}</strong>
    <small>{feature.kind.label}</small>
  </button>
  if @is_editing {
    <FeatureDialog id={id} initial={feature} on.close={@is_editing = false}/>
  }
}

pub view PaperHeading(id: PaperId) {
  paper = store.book.papers.get(id) else return
  counties = territory.book.papers[id].counties

  <button
    class="plain heading paper"
    aria-label="Edit {paper.name}"
    aria-current={panel.subject == :paper(id)}
    data-tip={counties_text(territory.book, counties)}
    on.click={panel.open(:paper(id))}
  >
    <strong>{paper.name}</strong>
    <small><Icon name={icons.map_pin}/>{counties.size.with_noun("county", "counties")}</small>
  </button>
}
