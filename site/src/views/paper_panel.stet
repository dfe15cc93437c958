// A paper's name and territory, and what changing them would do.
import icons { Icon }
import locale
import widgets/toasts
import ../rules/cell { contested_counties }
import ../rules/clash { Clash }
import ../rules/county_index { CountyIndex }
import ../rules/county_names { namesakes }
import ../rules/ids { CountyId, PaperId }
import ../state/panel
import ../state/store { Question }
import ../state/territory { Draft }
import ./county_field { CountyField }
import ./county_map { CountyMap, Patch, Tint, patches_around }
import ./parts { PanelHeader }
import ./territory_impact { TerritoryImpact }

pub view PaperPanel(paper: PaperId?) {
  live saved = territory.saved_draft(paper)
  live draft = territory.draft else @saved
  live started: List<Clash> = territory.effect?.started else []

  // A press on Save takes the focus from the field, which may add a county. These are the new
  // clashes that were shown as it began.
  var warned_of: List<Clash>? = none

  fn save() {
    if @warned_of.take() is some(shown)
        and @started.any(clash => shown.all(other => other.deals() != clash.deals())) {
      toasts.show("That county starts a clash. Check it, and save again.", kind: :error)
      return
    }

    if territory.save() { panel.open(:overview) }
  }

  <PanelHeader kicker="Territory" title={if paper is none { "A new paper" } else { @saved.name }}>
    if paper is some(id) {
      <button
        class="ghost icon"
        aria-label="Delete this paper"
        data-tip="Delete this paper"
        on.click={delete_paper(id)}
      >
        <Icon name={icons.trash_2}/>
      </button>
    }
  </PanelHeader>
  <label>
    "Paper’s name"
    <input
      maxlength="60"
      autofocus={paper is none}
      value={@draft.name}
      on.input={territory.revise(Draft { ..@draft, name: value })}
    />
  </label>
  <CountyPicker saved={@saved} draft={@draft}/>
  if paper is some(id) { <TerritoryImpact paper={id}/> }
  if territory.draft is not none {
    <footer class="panel-footer">
      if @draft.problem() is some(problem) { <p class="problem" role="status">{problem}</p> }
      <button on.click={territory.discard()}>"Revert"</button>
      <button
        class={if @started.is_empty() { "primary" } else { "danger" }}
        disabled={@draft.problem() is not none}
        on.mousedown={@warned_of = @started}
        on.keydown={@warned_of = none}
        on.click={save()}
      >
        if @started.is_empty() {
          "Save paper"
        } else {
          "Save with {@started.size.with_noun("new clash", "new clashes")}"
        }
      </button>
    </footer>
  }
}

action delete_paper(id: PaperId) {
  skip if running

  name = copy store.book.papers[id].name
  deals = store.book.deals.count((_, deal) => deal.paper == id)
  question = Question {
    title: "Delete {name}?",
    detail: "This also deletes its {deals.with_noun("deal", "deals")}.",
    accept: "Delete paper",
  }

  if await store.change_if_sure(question, "{name} deleted.", book => book.remove_paper(id)) {
    territory.discard()
  }
}

view CountyPicker(saved: Draft, draft: Draft) {
  // A press takes the focus from the field, which may add a county. The map waits for the release,
  // or it would move from under the pointer.
  var held: List<Patch>? = none

  // The click comes after the release, and has to do what the held map offered.
  var offered: List<Patch> = []

  live deals = territory.promises.filter(promise => promise.paper == draft.paper)
  live contested = Set.of(contested_counties(@deals, territory.promises))
  live was_served = Set.of(saved.counties)
  live served = Set.of(draft.counties)
  live index = CountyIndex(territory.book.counties)
  live in_view = (saved.counties + draft.counties).filter_map(name => @index.named(name))
  live patches = patches_around(territory.book, @in_view, county => tint_of(county))
    .map(patch => Patch { ..patch, is_pressed: @served.has(patch.name) })

  fn tint_of(county: CountyId) -> Tint {
    name = territory.book.counties[county].name
    if @served.has(name) and @contested.has(county) { return :contested }
    tint_for(@was_served.has(name), @served.has(name))
  }

  fn end_press() { (@held, @offered) = (none, []) }

  fn toggle(clicked: Patch) {
    patch = copy (@offered.first_where(it => it.tile == clicked.tile) else clicked)
    end_press()
    others = draft.counties.filter(name => name != patch.name)
    counties = if patch.is_pressed { others } else { others + [patch.name] }
    territory.revise(Draft { ..draft, counties })
  }

  // A press that turns into a menu or a drag of some text is never released.
  <section
    on.mousedown={if event.button == 0 { (@held, @offered) = (@patches, @patches) }}
    on.mouseup={@held = none}
    on.mouseleave={end_press()}
    on.keydown={end_press()}
    on.contextmenu={end_press()}
    on.dragstart={end_press()}
  >
    <CountyMap patches={@held else @patches} can_pick={true} on.pick={toggle(value)}/>
    <CountyField draft={draft}/>
    <NewCounties counties={draft.counties}/>
  </section>
}

// A new county may be a slip for one that the book has in another state, or in none.
view NewCounties(counties: [Text]) {
  live unknown = counties.filter(name => store.county_index.spelled(name) is none)
  live similar = namesakes(@unknown, store.county_names)

  if @unknown.is_empty() { return }
  <p class="new-counties warning">
    "New to the map, so check the spelling: {@unknown.join(", ")}"
    if not @similar.is_empty() { ". The book already has {locale.list(@similar)}." }
  </p>
}

table tint_for(was_served: Bool, is_served: Bool) -> Tint {
  true  | true  => :served
  false | true  => :added
  true  | false => :dropped
  false | false => :outside
}
