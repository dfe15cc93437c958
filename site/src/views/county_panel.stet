// One county: who serves it, and its name.
import ../rules/county_names { read_counties }
import ../rules/ids { CountyId }
import ../state/panel
import ../state/store
import ../wording { counties_text }
import ./parts { PanelHeader }

pub view CountyPanel(id: CountyId) {
  live papers = store.book.papers_in(id)

  county = store.book.counties.get(id) else return

  <PanelHeader kicker="Circulation" title={counties_text(store.book, [id])}/>
  <section class="serving">
    <h3>"Papers that serve it"</h3>
    if @papers.is_empty() {
      <p class="muted">"None does."</p>
      <div><button on.click={remove(id)}>"Remove from the map"</button></div>
    }
    <ul class="notes">
      for paper in @papers {
        <li class="note">
          <span>
            <button class="link" on.click={panel.open(:paper(paper))}>
              {store.book.papers[paper].name}
            </button>
          </span>
          <small>{counties_text(store.book, store.book.papers[paper].counties)}</small>
        </li>
      }
    </ul>
  </section>
  <RenameForm key={county.name} id={id} saved={county.name}/>
}

fn remove(id: CountyId) {
  store.change("County removed.", book => book.remove_county(id))
}

type Renaming = unchanged | to(Text) | refused(Text)

view RenameForm(id: CountyId, saved: Str) {
  var name: Text = saved
  live renaming = if @name == saved { Renaming.unchanged } else { read_name(@name) }

  fn read_name(typed: Str) -> Renaming {
    names = read_counties(typed) catch stray { return :refused("{stray}") }
    if names.size > 1 { return :refused("That names more than one county.") }
    next = names.first() else return :unchanged
    if store.book.is_taken(next, id) { return :refused("Another county has that name.") }
    :to(next)
  }

  fn rename() {
    :to(next) = copy @renaming else return
    county = id
    store.change("County renamed.", book => book.rename_county(county, next))
  }

  <form on.submit={rename()}>
    <label>"County’s name" <input maxlength="60" value={edit @name}/></label>
    if @renaming is :refused(why) { <p class="problem" role="status">{why}</p> }
    <div><button disabled={@renaming is not :to(_)}>"Rename"</button></div>
  </form>
}
