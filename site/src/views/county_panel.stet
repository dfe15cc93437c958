// One county: who serves it, and its name.
import ../rules/ids { CountyId }
import ../rules/names { tidy }
import ../state/panel
import ../state/store
import ../wording { counties_text }
import ./parts { PanelHeader }

pub view CountyPanel(id: CountyId) {
  live papers = store.book.papers_in(id)

  county = store.book.counties.get(id) else return

  <PanelHeader kicker="Circulation" title={counties_text(store.book, [id])}/>
  <section class="serving">
    <h3>"Papers that serve it"</h3>
    if @papers.is_empty() {
      <p class="muted">"None does."</p>
      <div><button on.click={remove(id)}>"Remove from the map"</button></div>
    }
    <ul class="notes">
      for paper in @papers {
        <li class="note">
          <span>
            <button class="link" on.click={panel.open(:paper(paper))}>
              {store.book.papers[paper].name}
            </button>
          </span>
          <small>{counties_text(store.book, store.book.papers[paper].counties)}</small>
        </li>
      }
    </ul>
  </section>
  <RenameForm key={county.name} id={id} saved={county.name}/>
}

fn remove(id: CountyId) {
  store.change("County removed.", book => book.remove_county(id))
}

view RenameForm(id: CountyId, saved: Str) {
  var name: Text = saved
  live is_taken = store.book.county_named(@name) is some(other) and other != id
  live can_rename = not (tidy(@name).is_empty() or @name == saved or @is_taken)

  fn rename() {
    (county, typed) = (id, copy @name)
    if @can_rename {
      store.change("County renamed.", book => book.rename_county(county, typed))
    }
  }

  <form on.submit={rename()}>
    <label>"County’s name" <input maxlength="60" value={edit @name}/></label>
    if @is_taken {
      <p class="problem" role="status">"Another county has that name."</p>
    }
    <div><button disabled={not @can_rename}>"Rename"</button></div>
  </form>
}
