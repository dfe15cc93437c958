// Backing up the book, and replacing it with another.
import icons { Icon }
import uploads
import widgets/dialog
import ../rules/book { Book }
import ../rules/reading { read_book }
import ../sample { sample_book }
import ../state/backups { download_backup, replace_book }
import ../state/clock
import ../state/saving
import ../state/store
import ../state/unreadable
import ../wording { contents_text, unsaved_text }

pub view BookDialog(on.close) {
  var problem: Text? = none
  var unreadable_books = unreadable.books()

  action use_file(file: File) {
    skip if running

    text = await Files.read_text(file) else ""
    opened = read_book(text) else {
      @problem = "That file isn’t a backup from this page, so nothing was changed."
      return
    }

    @problem = none
    if await replace_book(opened, "Backup opened.") { await on.close() }
  }

  <dialog.Dialog aria-label="Your book" on.close={on.close()}>
    <h2>"Your book"</h2>
    if saving.is_unsaved {
      <p>
        <span class="problem">{unsaved_text(saving.is_out_of_date)}</span>
        " A backup will have this tab’s {contents_text(store.book)}."
      </p>
    } else {
      <p>
        "Your {contents_text(store.book)} are kept in this browser, and are sent nowhere. A backup keeps them safe, or takes them to another computer."
      </p>
    }
    <div class="row">
      <button class="primary" on.click={download_backup()}>
        <Icon name={icons.download}/>"Download a backup"
      </button>
      <uploads.FileButton
        accept=".json"
        multiple={false}
        on.files={for file in value { use_file(file) }}
      >
        <Icon name={icons.folder_open}/>"Open a backup"
      </uploads.FileButton>
    </div>
    if @problem is some(message) { <p class="problem" role="alert">{message}</p> }
    if not @unreadable_books.is_empty() {
      <p>
        "This browser also has {@unreadable_books.size.with_noun("saved book", "saved books")} that couldn’t be read, kept exactly as saved."
      </p>
      <div class="row unreadable">
        for at, text in @unreadable_books key at {
          <button on.click={unreadable.download(text)}>
            <Icon name={icons.download}/>
            if @unreadable_books.size == 1 {
              "Download the unreadable book"
            } else {
              "Download unreadable book {at + 1}"
            }
          </button>
        }
      </div>
    }
    <footer>
      <button
        class="ghost"
        on.click={if await replace_book(Book(), "Started an empty book.") { await on.close() }}
      >
        "Start empty"
      </button>
      <button
        class="ghost"
        on.click={
          if await replace_book(sample_book(clock.today), "Sample loaded.") { await on.close() }
        }
      >
        "Load the sample"
      </button>
      <button on.click={on.close()}>"Done"</button>
    </footer>
  </dialog.Dialog>
}
