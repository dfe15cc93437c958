// A grid of comics and columns against newspapers, which checks their exclusive rights.
import ./views/grid { Grid }
import ./views/offer_bar { OfferBar }

view Page() {
  <div class="app">
    <header class="masthead">
      <h1>"The Territory Grid"</h1>
    </header>
    <main>
      <OfferBar/>
      <Grid/>
    </main>
    <aside></aside>
  </div>
}
