// A paper's name and territory, and what changing them would do.
import icons { Icon }
import locale
import widgets/dialog
import ../rules/cell { rivals_of }
import ../rules/county_names { namesakes }
import ../rules/ids { CountyId, PaperId }
import ../state/panel
import ../state/store
import ../state/territory { Draft }
import ./county_field { CountyField }
import ./county_map { CountyMap, Patch, Tint, patches_around }
import ./parts { PanelHeader }
import ./territory_impact { TerritoryImpact }

pub view PaperPanel(paper: PaperId?) {
  live saved = territory.saved_draft(paper)
  live draft = territory.draft else @saved
  live started = territory.effect?.started.size else 0

  fn save() {
    if territory.save() { panel.open(:overview) }
  }

  <PanelHeader kicker="Territory" title={if paper is none { "A new paper" } else { @saved.name }}>
    if paper is some(id) {
      <button
        class="ghost icon"
        aria-label="Delete this paper"
        data-tip="Delete this paper"
        on.click={delete_paper(id)}
      >
        <Icon name={icons.trash_2}/>
      </button>
    }
  </PanelHeader>
  <label>
    "Paper’s name"
    <input
      maxlength="60"
      autofocus={paper is none}
      value={@draft.name}
      on.input={territory.revise(Draft { ..@draft, name: value })}
    />
  </label>
  <CountyPicker saved={@saved} draft={@draft}/>
  if paper is some(id) { <TerritoryImpact paper={id}/> }
  if territory.draft is not none {
    <footer class="panel-footer">
      if @draft.problem() is some(problem) { <p class="problem" role="status">{problem}</p> }
      <button on.click={territory.discard()}>"Revert"</button>
      <button
        class={if @started > 0 { "danger" } else { "primary" }}
        disabled={@draft.problem() is not none}
        on.click={save()}
      >
        if @started > 0 {
          "Save with {@started.with_noun("new clash", "new clashes")}"
        } else {
          "Save paper"
        }
      </button>
    </footer>
  }
}

action delete_paper(id: PaperId) {
  skip if running

  name = copy store.book.papers[id].name
  deals = store.book.deals.count((_, deal) => deal.paper == id)
  detail = "This also deletes its {deals.with_noun("deal", "deals")}."
  if await dialog.confirm(
    "Delete {name}?",
    detail: detail,
    accept: "Delete paper",
    is_destructive: true,
  ) {
    territory.discard()
    store.change("{name} deleted.", book => book.remove_paper(id))
  }
}

view CountyPicker(saved: Draft, draft: Draft) {
  // A press takes the focus from the field, which may add a county. The map waits for the release,
  // or it would move from under the pointer.
  var held: List<Patch>? = none

  live own = territory.promises.filter(promise => promise.paper == draft.paper)
  live contested = @own
    .flat_map(promise => rivals_of(promise, territory.promises))
    .flat_map(rival => rival.right.counties)
  live in_view =
    (saved.counties + draft.counties).filter_map(name => territory.book.county_named(name))
  live patches = patches_around(territory.book, @in_view, county => tint_of(county))
    .map(patch => Patch { ..patch, is_pressed: draft.counties.has(patch.name) })

  fn tint_of(county: CountyId) -> Tint {
    name = territory.book.counties[county].name
    if draft.counties.has(name) and @contested.has(county) { return :contested }
    tint_for(saved.counties.has(name), draft.counties.has(name))
  }

  fn toggle(patch: Patch) {
    others = draft.counties.filter(name => name != patch.name)
    counties = if patch.is_pressed { others } else { others + [patch.name] }
    territory.revise(Draft { ..draft, counties })
  }

  <section
    on.mousedown={if event.button == 0 { @held = @patches }}
    on.mouseup={@held = none}
    on.mouseleave={@held = none}
  >
    <CountyMap patches={@held else @patches} can_pick={true} on.pick={toggle(value)}/>
    <CountyField draft={draft}/>
    <NewCounties counties={draft.counties}/>
  </section>
}

// A new county may be a slip for one that the book has in another state, or in none.
view NewCounties(counties: [Text]) {
  live unknown = counties.filter(name => not store.county_names.has(name))
  live similar = namesakes(@unknown, store.county_names)

  if @unknown.is_empty() { return }
  <p class="new-counties warning">
    "New to the map, so check the spelling: {@unknown.join(", ")}"
    if not @similar.is_empty() { ". The book already has {locale.list(@similar)}." }
  </p>
}

table tint_for(was_served: Bool, is_served: Bool) -> Tint {
  true  | true  => :served
  false | true  => :added
  true  | false => :dropped
  false | false => :outside
}
