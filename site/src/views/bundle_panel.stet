// Trying several features in one paper, and the promises that stand in the way.
import ../rules/bundle { Bundle }
import ../rules/cell { Place, shade_for }
import ../rules/clash { overlap }
import ../rules/ids { PaperId }
import ../rules/opening { Verdict }
import ../state/desk
import ../state/store
import ../state/trial
import ../wording {
  county_count_text, date_text, no_start_text, overlap_text, terms_text, verdict_text,
}
import ./parts { ClearCounties, FeatureAtPaper, PanelHeader }

pub view BundlePanel() {
  <PanelHeader kicker="What if" title="Try a bundle"/>

  tried = trial.tried else return

  <label class="buyer">
    "Sell to"
    <select value={Int(tried.paper)} on.change={trial.choose_paper(PaperId(value))}>
      for id, paper in store.book.papers { <option value="{Int(id)}">{paper.name}</option> }
    </select>
  </label>
  <p>
    {terms_text(tried.offer.terms())} <br/> <small class="muted">
      "Change these terms above the grid."
    </small>
  </p>
  <Checklist paper={tried.paper}/>
  if tried.features.is_empty() {
    <p class="muted">"Tick some features, or click their cells in the grid."</p>
  } else {
    <Outcome tried={tried}/>
  }
}

view Checklist(paper: PaperId) {
  <div class="checklist" role="group" aria-label="Features in the bundle">
    for id, feature in store.book.features {
      place = Place { feature: id, paper }
      cell = desk.cell_at(place) else continue
      <div>
        <label>
          <input type="checkbox" checked={trial.has(place)} on.change={trial.tick(id, checked)}/>
          {feature.name}
        </label>
        if cell.shade is :sold | :clash { <small class="muted">"has a deal"</small> }
        <small class="tag shade-{shade_for(cell.verdict).name}">{verdict_text(cell.verdict)}</small>
      </div>
    }
  </div>
}

view Outcome(tried: Bundle) {
  live pitch = tried.pitch(store.book)
  live verdict = @pitch.verdict(store.promises)

  if not trial.broken.is_empty() {
    <section class="broken">
      <h3>"It would break {trial.broken.size.with_noun("promise", "promises")}"</h3>
      <ul class="notes">
        for promise in trial.broken {
          offered = @pitch.right(promise.right.feature, tried.offer.start)
          <li class="note clash">
            <FeatureAtPaper book={store.book} promise={promise}/>
            <small>{overlap_text(store.book, overlap(offered, promise.right))}</small>
          </li>
        }
      </ul>
      <div class="row">
        <button class="small" on.click={trial.drop_clashing()}>"Leave those features out"</button>
        <button class="small ghost danger" on.click={trial.sign(tried.offer.start)}>
          "Sign anyway"
        </button>
      </div>
    </section>
  }
  if trial.where_clear?.counties is some(clear) {
    <ClearCounties
      book={store.book}
      clear={clear}
      served={@pitch.counties.size}
      offer={tried.offer}
    >
      if @verdict != :available {
        <button class="small" on.click={trial.sign_where_clear()}>
          "Sign {tried.features.size.with_noun("deal", "deals")} just there"
        </button>
      }
    </ClearCounties>
  }
  <BundleVerdict tried={tried} verdict={@verdict}/>
}

view BundleVerdict(tried: Bundle, verdict: Verdict) {
  start = verdict.start(tried.offer)

  <footer class="panel-footer">
    <div class="verdict shade-{shade_for(verdict).name}">
      <div class="headline">
        <strong>{verdict_text(verdict)}</strong>

        // The counties themselves come after the broken promises, which may be many.
        if verdict != :available and trial.where_clear?.counties is some(clear) {
          <button class="link" on.click={Window.scroll_into_view("clear-counties")}>
            "Clear in {county_count_text(clear)}"
          </button>
        }
      </div>
      if start is some(day) {
        <span>"{terms_text(tried.offer.terms_from(day))}, is clear for the whole bundle."</span>
      } else {
        <span>"{no_start_text(tried.offer.starts_on)} is clear for the whole bundle."</span>
      }
    </div>
    if start is some(day) {
      <button class="primary" on.click={trial.sign(day)}>
        "Sign {tried.features.size.with_noun("deal", "deals")} from {date_text(day)}"
      </button>
    }
  </footer>
}
