// Backing up the book, and replacing it with another.
import browser
import icons { Icon }
import json
import uploads
import widgets/dialog
import ../rules/book { Book }
import ../rules/reading { read_book }
import ../sample { sample_book }
import ../state/clock
import ../state/panel
import ../state/saving
import ../state/store { Question }
import ../state/unreadable
import ../wording { unsaved_text }

pub view BookDialog(on.close) {
  var problem: Text? = none
  var unreadable_books = unreadable.books()

  action use_file(file: File) {
    skip if running

    text = await Files.read_text(file) else ""
    opened = read_book(text) else {
      @problem = "That file isn’t a backup from this page, so nothing was changed."
      return
    }

    @problem = none
    if await replace_book(opened, "Backup opened.") { await on.close() }
  }

  <dialog.Dialog aria-label="Your book" on.close={on.close()}>
    <h2>"Your book"</h2>
    if saving.is_unsaved {
      <p>
        <span class="problem">{unsaved_text(saving.is_out_of_date)}</span>
        " A backup will have this tab’s {contents_text(store.book)}."
      </p>
    } else {
      <p>
        "Your {contents_text(store.book)} are kept in this browser, and are sent nowhere. A backup keeps them safe, or takes them to another computer."
      </p>
    }
    <div class="row">
      <button class="primary" on.click={download_backup()}>
        <Icon name={icons.download}/>"Download a backup"
      </button>
      <uploads.FileButton
        accept=".json"
        multiple={false}
        on.files={for file in value { use_file(file) }}
      >
        <Icon name={icons.folder_open}/>"Open a backup"
      </uploads.FileButton>
    </div>
    if @problem is some(message) { <p class="problem" role="alert">{message}</p> }
    if not @unreadable_books.is_empty() {
      <p>
        "This browser also has {@unreadable_books.size.with_noun("saved book", "saved books")} that couldn’t be read, kept exactly as saved."
      </p>
      <div class="row unreadable">
        for at, text in @unreadable_books key at {
          <button on.click={unreadable.download(text)}>
            <Icon name={icons.download}/>
            if @unreadable_books.size == 1 {
              "Download the unreadable book"
            } else {
              "Download unreadable book {at + 1}"
            }
          </button>
        }
      </div>
    }
    <footer>
      <button
        class="ghost"
        on.click={if await replace_book(Book(), "Started an empty book.") { await on.close() }}
      >
        "Start empty"
      </button>
      <button
        class="ghost"
        on.click={
          if await replace_book(sample_book(clock.today), "Sample loaded.") { await on.close() }
        }
      >
        "Load the sample"
      </button>
      <button on.click={on.close()}>"Done"</button>
    </footer>
  </dialog.Dialog>
}

pub fn download_backup() {
  saving.catch_up()
  Files.download(File([json.encode(store.book)], "territory-grid-{clock.today}.json"))
}

fn contents_text(book: Book) -> Text {
  features = book.features.size.with_noun("feature", "features")
  papers = book.papers.size.with_noun("paper", "papers")
  "{features}, {papers} and {book.deals.size.with_noun("deal", "deals")}"
}

// Asks first, unless there's nothing to lose. Returns whether the book was replaced.
pub fn replace_book(take next: Book, news: Str) -> Bool {
  if not await panel.may_close() { return false }
  question = Question {
    title: "Replace your book?",
    detail: "Your {contents_text(store.book)} will go. Undo can bring them back at first, but only a backup keeps them.",
    accept: "Replace",
  }

  is_replaced = if saving.is_untouched_sample {
    store.change(news, book => book.replace_with(next))
  } else {
    await store.change_if_sure(question, news, book => book.replace_with(next))
  }

  if is_replaced { panel.reset() }
  is_replaced
}
