// What's wrong with the book itself, which shows above every section until it's mended.
import ../rules/flaws { Twins }
import ../rules/merger { Merger }
import ../state/saving
import ../state/store
import ../state/unreadable
import ./merge_dialog { MergeDialog }

pub view Warnings() {
  var merger: Merger? = none

  if saving.is_unreadable {
    outcome = if saving.is_untouched_sample { ", so this is the sample" } else { "" }
    <div class="alert danger" role="alert">
      <p>
        "The book saved in this browser couldn’t be read{outcome}. Open a backup from “Your book”."
      </p>
      <button class="small" on.click={unreadable.download(unreadable.books().last() else return)}>
        "Download what was saved"
      </button>
    </div>
  }
  if store.twins.first() is some(pair) {
    <div class="alert danger" role="alert">
      <p>{twins_text(pair, store.twins.size)}</p>
      <button class="small" on.click={@merger = Merger(store.book, pair.later, pair.first)}>
        "Merge them…"
      </button>
    </div>
  }
  if @merger is some(asked) { <MergeDialog merger={asked} on.close={@merger = none}/> }
  if store.unplaced_papers.first() is some(id) {
    <p class="alert danger" role="alert">
      "Your book has a paper, “{store.book.papers[id].name}”, that serves no county. Please mend that."
    </p>
  }
}

fn twins_text(pair: Twins, pairs: Int) -> Text {
  (first, later) = (store.book.counties[pair.first].name, store.book.counties[pair.later].name)
  which = if first == later {
    "two counties called “{first}”"
  } else {
    "“{first}” and “{later}” as two counties"
  }

  others = if pairs > 1 { " That’s the first of {pairs} such pairs." } else { "" }
  "Your book has {which}, which could hide a clash.{others}"
}
