// What the panel shows while nothing is open.
import ../state/store
import ./parts { ClashItem }

pub view Overview() {
  <section class="clashes">
    if store.clashes.is_empty() {
      <h2>"No clashes"</h2>
      <p class="muted">"Every exclusive in the book can be kept."</p>
    } else {
      <h2 class="danger">"{store.clashes.size.with_noun("clash", "clashes")} to settle"</h2>
      <ul class="notes">
        for clash in store.clashes key clash.deals() {
          <ClashItem book={store.book} clash={clash}/>
        }
      </ul>
    }
  </section>
}
