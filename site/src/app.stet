// A grid of comics and columns against newspapers, which checks their exclusive rights.
import widgets/tooltips
import ./views/grid { Grid }
import ./views/offer_bar { OfferBar }
import ./state/panel
import ./views/cell_panel { CellPanel }
import ./views/overview { Overview }

view Page() {
  <div class="app">
    <header class="masthead">
      <h1>"The Territory Grid"</h1>
    </header>
    <main>
      <OfferBar/>
      <Grid/>
    </main>
    <aside class="panel" aria-label="Details">
      match panel.subject {
        :overview => <Overview/>
        :cell(place) => <CellPanel key={place} place={place}/>
      }
    </aside>
    <tooltips.Tooltips/>
  </div>
}
