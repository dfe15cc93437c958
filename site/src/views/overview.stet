// What the panel shows while nothing is open.
import icons { Icon }
import time
import ../rules/book { Book }
import ../state/backups { replace_book }
import ../state/clock
import ../state/saving
import ../state/store
import ../wording { date_text, rights_text }
import ./parts { ClashItem, FeatureAtPaper, OnlyIn }

pub view Overview() {
  if saving.is_untouched_sample {
    <p class="sample muted">
      "This syndicate is made up, so try anything. When you’re ready, "
      <button class="link" on.click={_ = await replace_book(Book(), "Started an empty book.")}>
        "start your own"
      </button>
      "."
    </p>
  }
  if store.book.features.is_empty() or store.book.papers.is_empty() {
    <section>
      <h2>"A clean page"</h2>
      <p>
        "Add a feature, and a paper with the counties that it serves. A cell appears wherever the two meet."
      </p>
    </section>
  }
  <Clashes/>
  <Guide/>
  <EndingSoon/>
}

view Clashes() {
  <section class="clashes">
    if store.clashes.is_empty() {
      <h2>"No clashes"</h2>
      <p class="muted">"Every exclusive in the book can be kept."</p>
    } else {
      <h2 class="danger">"{store.clashes.size.with_noun("clash", "clashes")} to settle"</h2>
      <ul class="notes">
        for clash in store.clashes key clash.deals() {
          <ClashItem book={store.book} clash={clash}/>
        }
      </ul>
    }
  </section>
}

view Guide() {
  <section>
    <h3>"How it works"</h3>
    <ul class="guide">
      <li>
        <Icon name={icons.text_cursor_input}/>
        <span>
          <b>"Click a cell and type"</b>
          " a deal, such as "
          <code>"6/1/27 2 years print exclusive"</code>
        </span>
      </li>
      <li>
        <Icon name={icons.map_pin}/>
        <span>
          <b>"Click a paper’s name"</b>
          " to redraw its territory, and see which promises that touches."
        </span>
      </li>
      <li>
        <Icon name={icons.zap}/>
        <span>
          <b>"Two deals clash"</b>
          " when they share a feature, county, medium and date, and either is exclusive."
        </span>
      </li>
    </ul>
  </section>
}

const soon_in_days = 180
const most_listed = 6

view EndingSoon() {
  live ending = store.promises
    .filter(
      promise => 0 <= time.days_between(clock.today, promise.right.terms.last) <= soon_in_days
    )
    .sorted_by(promise => promise.right.terms.last)

  if @ending.is_empty() { return }
  <section class="ending">
    <h3>"Ending in the next {soon_in_days} days"</h3>
    <ul class="notes">
      for promise in @ending[..min(@ending.size, most_listed)] {
        <li class="note">
          <FeatureAtPaper book={store.book} promise={promise}/>
          <small>
            "{rights_text(promise.right.terms)}, through {date_text(promise.right.terms.last)}"
          </small>
          <OnlyIn book={store.book} counties={promise.own_counties()}/>
        </li>
      }
    </ul>
    if @ending.size > most_listed {
      <p class="muted">"And {@ending.size - most_listed} more, under Contracts."</p>
    }
  </section>
}
