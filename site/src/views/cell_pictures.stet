// The timeline and the map in a cell's panel.
import ../ruler { ruler_for }
import ../rules/cell { Cell, Place, contested_counties, pitch_at, rivals_of }
import ../rules/clash { Promise, are_neighbors }
import ../rules/ids { CountyId }
import ../state/clock
import ../state/desk
import ../state/store
import ./county_map { CountyMap, Tint, patches_around }
import ./timeline { Lane, Timeline, lane_for, offer_lanes }

// The feature's deals in this paper and wherever it or its deals reach, with the offer beneath
// them.
pub view Calendar(place: Place, cell: Cell) {
  live pitch = pitch_at(store.book, place, desk.offer)
  live reach = @pitch.counties + cell.deals.flat_map(deal => deal.own_counties() else [])
  live nearby = store.promises.filter(promise => {
    promise.right.feature == place.feature and are_neighbors(promise.right.counties, @reach)
  })

  live offered = offer_lanes(desk.offer, cell.verdict)
  live must_show = cell.deals + @pitch.obstacles(cell.verdict, store.promises)
  live scale = ruler_for(
    clock.today,
    @must_show.map(deal => deal.right.terms) + @offered.map(lane => lane.terms),
  )

  fn lane_of(promise: Promise) -> Lane {
    paper = store.book.papers[promise.paper].name
    if not rivals_of(promise, @nearby).is_empty() { return lane_for(promise, paper, tone: :clash) }
    if promise.paper == place.paper or @pitch.competes_with(promise.right) {
      return lane_for(promise, paper)
    }

    lane_for(promise, paper, tone: :harmless)
  }

  <section>
    <h3>"When"</h3>
    <Timeline scale={@scale} lanes={@nearby.map(promise => lane_of(promise)) + @offered}/>
  </section>
}

pub view Territory(place: Place, cell: Cell) {
  live pitch = pitch_at(store.book, place, desk.offer)
  live contested = contested_counties(cell.deals, store.promises)

  // A cell that shows some deals is about their counties, and an empty one about its paper's.
  live shown = cell.deals.filter(deal => desk.is_shown(deal, store.promises))
  live covered = if @shown.is_empty() {
    @pitch.counties
  } else {
    @shown.flat_map(deal => deal.right.counties)
  }

  // A sold cell is nearly always in its own way, which would color the whole territory.
  live held = @pitch.obstacles(cell.verdict, store.promises)
    .filter(promise => promise.paper != place.paper)
    .flat_map(promise => promise.right.counties)

  fn tint_of(county: CountyId) -> Tint {
    if not @covered.has(county) {
      return if @pitch.counties.has(county) { :left_out } else { :outside }
    }

    if @contested.has(county) { return :contested }
    if @held.has(county) { :waiting } else { :served }
  }

  <section>
    <h3>"Where"</h3>
    <CountyMap
      patches={patches_around(store.book, @pitch.counties + @covered, county => tint_of(county))}
    />
  </section>
}
