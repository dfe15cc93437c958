// Asks before one county is merged into another, and lists the clashes that it would start.
import icons { Icon }
import widgets/dialog
import ../rules/merger { Merger }
import ../state/store
import ./parts { ClashItem }

pub view MergeDialog(merger: Merger, on.close) {
  // The list is only true of the book that it was worked out from.
  fn merge() {
    (before, after) = (copy merger.before, copy merger.after)
    on.close()
    store.change_as_shown(before, "Counties merged.", book => book = after)
  }

  gone = merger.before.counties[merger.gone].name
  into = merger.before.counties[merger.into].name

  <dialog.AlertDialog class="merge" aria-label="Merge counties" on.close={on.close()}>
    <h2>"Merge “{gone}” into “{into}”?"</h2>
    <p>
      "Every paper that serves either will serve “{into}”, and every deal that names either will name it. The other leaves the map, and nothing else in any deal changes."
    </p>
    if merger.started.is_empty() {
      <p class="all-clear"><Icon name={icons.check}/>"Starts no new clash."</p>
    } else {
      <h3>"This starts {merger.started.size.with_noun("clash", "clashes")}"</h3>
      <ul class="notes" aria-label="New clashes">
        for clash in merger.started key clash.deals() {
          <ClashItem book={merger.after} clash={clash} has_links={false}/>
        }
      </ul>
    }
    <footer>
      <button autofocus on.click={on.close()}>"Cancel"</button>
      <button
        class={if merger.started.is_empty() { "primary" } else { "danger" }}
        on.click={merge()}
      >
        "Merge"
      </button>
    </footer>
  </dialog.AlertDialog>
}
