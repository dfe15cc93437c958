// One county: who serves it, which deals name it, and its name.
import ../rules/county_names { kept_name, read_counties }
import ../rules/ids { CountyId }
import ../rules/merger { Merger }
import ../state/panel
import ../state/store
import ../wording { counties_text, terms_text }
import ./merge_dialog { MergeDialog }
import ./parts { FeatureAtPaper, OnlyIn, PanelHeader }

pub view CountyPanel(id: CountyId) {
  live papers = store.book.papers_in(id)
  live deals = store.promises.filter(deal => deal.has_own_counties and deal.right.counties.has(id))

  county = store.book.counties.get(id) else return

  <PanelHeader kicker="Circulation" title={counties_text(store.book, [id])}/>
  <section class="serving">
    <h3>"Papers that serve it"</h3>
    if @papers.is_empty() {
      <p class="muted">"None does."</p>
      if @deals.is_empty() {
        <div><button on.click={remove(id)}>"Remove from the map"</button></div>
      } else {
        <p class="muted">"It stays on the map while a deal names it."</p>
      }
    }
    <ul class="notes">
      for paper in @papers {
        <li class="note">
          <span>
            <button class="link" on.click={panel.open(:paper(paper))}>
              {store.book.papers[paper].name}
            </button>
          </span>
          <small>{counties_text(store.book, store.book.papers[paper].counties)}</small>
        </li>
      }
    </ul>
  </section>
  if not @deals.is_empty() {
    <section class="naming">
      <h3>"Deals that name it"</h3>
      <ul class="notes">
        for deal in @deals {
          <li class="note">
            <FeatureAtPaper book={store.book} promise={deal}/>
            <small>{terms_text(deal.right.terms)}</small>
            <OnlyIn book={store.book} counties={deal.own_counties()}/>
          </li>
        }
      </ul>
    </section>
  }
  <RenameForm key={county.name} id={id} saved={county.name}/>
}

fn remove(id: CountyId) {
  store.change("County removed.", book => book.remove_county(id))
}

type Renaming = unchanged | to(Text) | into(CountyId) | refused(Text)

view RenameForm(id: CountyId, saved: Str) {
  var name: Text = saved
  var merger: Merger? = none
  live renaming = if @name == saved { Renaming.unchanged } else { read_name(@name) }

  fn read_name(typed: Str) -> Renaming {
    names = read_counties(typed) catch stray { return :refused("{stray}") }
    if names.size > 1 { return :refused("That names more than one county.") }
    next = names.first() else return :unchanged

    // A name that's spelled just as the book has it spares making the index.
    if store.book.county_spelled(kept_name(next)) is some(other) and other != id {
      return :into(other)
    }

    if store.county_index.other_named(next, id) is some(other) { :into(other) } else { :to(next) }
  }

  fn rename() {
    county = id
    match copy @renaming {
      :to(next) => store.change("County renamed.", book => book.rename_county(county, next))
      :into(other) => @merger = Merger(store.book, county, other)
      :unchanged | :refused(_) => {}
    }
  }

  <form on.submit={rename()}>
    <label>"County’s name" <input maxlength="60" value={edit @name}/></label>
    if @renaming is :refused(why) { <p class="problem" role="status">{why}</p> }
    if @renaming is :into(other) {
      <p class="warning" role="status">
        "The book has {store.book.counties[other].name}, so this offers to merge the two."
      </p>
    }
    <div><button disabled={@renaming is :unchanged | :refused(_)}>"Rename"</button></div>
  </form>
  if @merger is some(asked) { <MergeDialog merger={asked} on.close={@merger = none}/> }
}
