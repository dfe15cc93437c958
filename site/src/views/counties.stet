// The whole map, which shows where papers overlap, and can be rearranged to look like the real one.
import ../rules/ids { CountyId }
import ../rules/tiles { Tile, shoreline }
import ../state/panel
import ../state/store
import ./county_map { CountyMap, Patch, Tint }

table tint_for(papers: Size) -> Tint {
  0    => :unserved
  1    => :single
  2    => :double
  else => :crowded
}

pub view Counties() {
  var is_arranging = false
  var lifted: CountyId? = none

  live spaces = if @is_arranging { shoreline(store.book.tiles()) } else { [] }
  live patches = store.book.counties.keys().map(id => patch_for(id))
    + @spaces.map(tile => Patch { tile, name: "", tint: :vacant })

  // A deal's own counties may include some that its paper has dropped.
  live left_behind = store.promises.flat_map(deal => {
    served = store.book.papers[deal.paper].counties
    (deal.own_counties() else []).filter(county => not served.has(county))
  })

  fn patch_for(id: CountyId) -> Patch {
    county = store.book.counties[id]
    papers = store.book.papers_in(id).map(paper => store.book.papers[paper].name)
    var details: List<Text> = if papers.size > 3 { ["{papers.size} papers"] } else { papers }
    deals = @left_behind.count(other => other == id)
    if deals > 0 { details.push("+ {deals.with_noun("deal", "deals")}") }
    Patch {
      tile: county.tile,
      name: county.name,
      tint: tint_for(papers.size),
      details,
      is_pressed: if @is_arranging { @lifted == id } else { panel.subject == :county(id) },
    }
  }

  fn pick(tile: Tile) {
    there = store.book.counties.keys().first_where(id => store.book.counties[id].tile == tile)
    if not @is_arranging { return panel.open(:county(there else return)) }
    carried = @lifted.take() else {
      @lifted = there
      return
    }

    if there != carried {
      store.change("County moved.", book => book.put_on_tile(carried, tile))
    }
  }

  <header class="map-heading">
    <hgroup>
      <h2>"Where the papers overlap"</h2>
      <p class="muted">
        if @is_arranging {
          "Click a county, and then its new place. This changes only the picture."
        } else if store.book.counties.is_empty() {
          "There are no counties yet. They appear here as you add papers."
        } else {
          "Two deals can clash only in a county that both cover. Click one to see more."
        }
      </p>
    </hgroup>
    <label>
      <input type="checkbox" role="switch" checked={edit @is_arranging} on.change={@lifted = none}/>
      "Rearrange"
    </label>
  </header>
  <div class="whole-map">
    <CountyMap patches={@patches} can_pick={true} on.pick={pick(value.tile)}/>
  </div>
}
