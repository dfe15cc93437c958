// One signed deal in a cell's panel, with its clashes and its buttons.
import icons { Icon }
import ../rules/cell { place_of, rivals_of }
import ../rules/clash { Promise, overlap }
import ../state/clock
import ../state/store { Question }
import ../wording { deal_text, overlap_text, rights_text, span_text }
import ./deal_dialog { DealDialog }
import ./parts { OnlyIn, PaperLink }

pub view DealItem(deal: Promise) {
  var is_editing = false
  live rivals = rivals_of(deal, store.promises)

  action delete() {
    skip if running

    id = deal.deal
    question = Question {
      title: "Delete this deal?",
      detail: deal_text(store.book, deal),
      accept: "Delete deal",
    }

    await store.change_if_sure(question, "Deal deleted.", book => book.remove_deal(id))
  }

  terms = deal.right.terms

  if @is_editing {
    <DealDialog
      place={place_of(deal)}
      amending={deal.deal}
      initial={terms}
      counties={deal.own_counties()}
      on.close={@is_editing = false}
    />
  }
  <li class="note" class.clash={not @rivals.is_empty()}>
    <div class="note-buttons">
      <button
        class="ghost icon small"
        aria-label="Edit {deal_text(store.book, deal)}"
        data-tip="Edit"
        on.click={@is_editing = true}
      >
        <Icon name={icons.pencil}/>
      </button>
      <button
        class="ghost icon small"
        aria-label="Delete {deal_text(store.book, deal)}"
        data-tip="Delete"
        on.click={delete()}
      >
        <Icon name={icons.trash_2}/>
      </button>
    </div>
    <strong>{rights_text(terms)}</strong>
    <span>
      {span_text(terms.first, terms.last)} if terms.last < clock.today { " (ended)" }
    </span>
    <OnlyIn book={store.book} counties={deal.own_counties()}/>
    for rival in @rivals {
      <p class="rival">
        "Clashes with " <PaperLink book={store.book} promise={rival}/>
        <small>{overlap_text(store.book, overlap(deal.right, rival.right))}</small>
      </p>
    }
  </li>
}
