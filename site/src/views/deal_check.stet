// What a deal that's being entered would do to the promises already made.
import icons { Icon }
import ../rules/clash { Promise, Right, overlap }
import ../state/store
import ../wording { overlap_text, rights_text }

pub view DealCheck(right: Right, broken: [Promise]) {
  if broken.is_empty() {
    <p class="all-clear"><Icon name={icons.check}/>"Breaks no promise."</p>
  } else {
    <ul class="notes broken" aria-label="Promises that it would break">
      for promise in broken {
        <li class="note clash">
          <span>
            "Clashes with " <strong>{store.book.papers[promise.paper].name}</strong>
            " ({rights_text(promise.right.terms).lower_ascii()})"
          </span>
          <small>{overlap_text(store.book, overlap(right, promise.right))}</small>
        </li>
      }
    </ul>
  }
}

pub view SaveButtons(can_save: Bool, has_clash: Bool, on.cancel) {
  <footer>
    <button type="button" on.click={on.cancel()}>"Cancel"</button>
    <button class={if has_clash { "danger" } else { "primary" }} disabled={not can_save}>
      if has_clash { "Save with a clash" } else { "Save deal" }
    </button>
  </footer>
}
