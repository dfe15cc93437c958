// A paper's name and territory, and what changing them would do.
import icons { Icon }
import text_search
import widgets/combobox { MultiSelect, Option }
import widgets/dialog
import ../rules/cell { rivals_of }
import ../rules/ids { CountyId, PaperId }
import ../state/panel
import ../state/store
import ../state/territory { Draft }
import ./county_map { CountyMap, Patch, Tint, patches_around }
import ./parts { PanelHeader }
import ./territory_impact { TerritoryImpact }

pub view PaperPanel(paper: PaperId?) {
  live saved = territory.saved_draft(paper)
  live draft = territory.draft else @saved
  live started = territory.effect?.started.size else 0

  fn save() {
    if territory.save() { panel.open(:overview) }
  }

  <PanelHeader kicker="Territory" title={if paper is none { "A new paper" } else { @saved.name }}>
    if paper is some(id) {
      <button
        class="ghost icon"
        aria-label="Delete this paper"
        data-tip="Delete this paper"
        on.click={delete_paper(id)}
      >
        <Icon name={icons.trash_2}/>
      </button>
    }
  </PanelHeader>
  <label>
    "Paper’s name"
    <input
      maxlength="60"
      autofocus={paper is none}
      value={@draft.name}
      on.input={territory.revise(Draft { ..@draft, name: value })}
    />
  </label>
  <CountyPicker saved={@saved} draft={@draft}/>
  if paper is some(id) { <TerritoryImpact paper={id}/> }
  if territory.draft is not none {
    <footer class="panel-footer">
      if @draft.problem() is some(problem) { <p class="problem" role="status">{problem}</p> }
      <button on.click={territory.discard()}>"Revert"</button>
      <button
        class={if @started > 0 { "danger" } else { "primary" }}
        disabled={@draft.problem() is not none}
        on.click={save()}
      >
        if @started > 0 {
          "Save with {@started.with_noun("new clash", "new clashes")}"
        } else {
          "Save paper"
        }
      </button>
    </footer>
  }
}

action delete_paper(id: PaperId) {
  skip if running

  name = copy store.book.papers[id].name
  deals = store.book.deals.count((_, deal) => deal.paper == id)
  detail = "This also deletes its {deals.with_noun("deal", "deals")}."
  if await dialog.confirm(
    "Delete {name}?",
    detail: detail,
    accept: "Delete paper",
    is_destructive: true,
  ) {
    territory.discard()
    store.change("{name} deleted.", book => book.remove_paper(id))
  }
}

fn option_for(name: Text) -> Option { Option { value: name, label: name } }

view CountyPicker(saved: Draft, draft: Draft) {
  var search = ""
  live names = store.book.counties.map((_, county) => county.name).sorted()
  live matches = @names.filter(name => text_search.contains(name, @search))
  live unknown = draft.counties.filter(name => not @names.has(name))
  live own = territory.promises.filter(promise => promise.paper == draft.paper)
  live contested = @own
    .flat_map(promise => rivals_of(promise, territory.promises))
    .flat_map(rival => rival.right.counties)
  live in_view =
    (saved.counties + draft.counties).filter_map(name => territory.book.county_named(name))
  live patches = patches_around(territory.book, @in_view, county => tint_of(county))
    .map(patch => Patch { ..patch, is_pressed: draft.counties.has(patch.name) })

  fn tint_of(county: CountyId) -> Tint {
    name = territory.book.counties[county].name
    if draft.counties.has(name) and @contested.has(county) { return :contested }
    tint_for(saved.counties.has(name), draft.counties.has(name))
  }

  fn choose(counties: List<Text>) { territory.revise(Draft { ..draft, counties }) }

  fn toggle(patch: Patch) {
    others = draft.counties.filter(name => name != patch.name)
    choose(if patch.is_pressed { others } else { others + [patch.name] })
  }

  <section>
    <CountyMap patches={@patches} can_pick={true} on.pick={toggle(value)}/>
    <label for="counties">"Counties it serves"</label>
    <MultiSelect
      id="counties"
      placeholder="Type or paste…"
      allows_custom={true}
      chosen={draft.counties.map(option_for)}
      options={@matches.map(option_for)}
      on.search={@search = value}
      on.change={choose(value.map(option => option.value))}
    />
    if not @unknown.is_empty() {
      <p class="new-counties warning">
        "New to the map, so check the spelling: {@unknown.join(", ")}"
      </p>
    }
  </section>
}

table tint_for(was_served: Bool, is_served: Bool) -> Tint {
  true  | true  => :served
  false | true  => :added
  true  | false => :dropped
  false | false => :outside
}
