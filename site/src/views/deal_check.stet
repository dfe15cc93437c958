// What a deal that's being entered would do to the promises already made.
import icons { Icon }
import ../rules/book { Deal }
import ../rules/clash { Promise, Right, broken_by, overlap }
import ../state/deal_draft { Entry }
import ../state/store
import ../wording { overlap_text, rights_text }

// The end of a form for a deal: what it would break among `others`, and the buttons. If the check
// `is_announced`, a screen reader says it whenever it changes.
pub view CheckAndSave(
  entry: Entry<Deal>,
  others: [Promise],
  is_announced: Bool = false,
  on.cancel,
) {
  match entry {
    :refused(_) => <SaveButtons can_save={false} has_clash={false} on.cancel={on.cancel()}/>
    :complete(deal) => {
      right = store.book.right_for(deal)
      broken = broken_by(right, others)
      if is_announced {
        <div role="status"><DealCheck right={right} broken={broken}/></div>
      } else {
        <DealCheck right={right} broken={broken}/>
      }
      <SaveButtons can_save={true} has_clash={not broken.is_empty()} on.cancel={on.cancel()}/>
    }
  }
}

view DealCheck(right: Right, broken: [Promise]) {
  if broken.is_empty() {
    <p class="all-clear"><Icon name={icons.check}/>"Breaks no promise."</p>
  } else {
    <ul class="notes broken" aria-label="Promises that it would break">
      for promise in broken {
        <li class="note clash">
          <span>
            "Clashes with " <strong>{store.book.papers[promise.paper].name}</strong>
            " ({rights_text(promise.right.terms).lower_ascii()})"
          </span>
          <small>{overlap_text(store.book, overlap(right, promise.right))}</small>
        </li>
      }
    </ul>
  }
}

view SaveButtons(can_save: Bool, has_clash: Bool, on.cancel) {
  <footer>
    <button type="button" on.click={on.cancel()}>"Cancel"</button>
    <button class={if has_clash { "danger" } else { "primary" }} disabled={not can_save}>
      if has_clash { "Save with a clash" } else { "Save deal" }
    </button>
  </footer>
}
