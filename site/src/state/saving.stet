// Keeps the book in the browser's storage, and knows whether this tab's version is the saved one.
//
// A save that fails leaves the tab *unsaved*, until a later one works. If another tab saves first,
// this one is also *out of date*, and stays so until it goes on from that tab's book.
import storage
import ../rules/book { Book }
import ../rules/reading { read_book }
import ../sample { sample_book }
import ./clock
import ./history

data Unsaved {
  last_saved: Book,          // The book before this tab's saves began to fail.
  seen_text: Text?,          // What the storage held when this tab last looked.
  newer_book: Book? = none,  // What another tab has saved since.
}

// This is none while the book is saved.
var unsaved: Unsaved? = none

pub live is_unsaved = @unsaved is not none
pub live is_out_of_date = @unsaved?.newer_book is not none

// The sample stays as it is, even if the page is left open into another month.
var opened_on = clock.today

live slot = storage.slot(
  "book",
  sample_book(@opened_on),
  from_text: read_book,
  shows_notice: false,
  on.outside_change: history.clear(),
)

// Once a save has failed, the slot stops hearing other tabs, so their saves are looked for here.
live other_tabs = storage.watch("book", on.outside_change: catch_up())

pub live book = @slot.value
pub live is_untouched_sample = @slot.found is none
pub live is_unreadable = @slot.is_unreadable

// This tab's book, without any changes that are unsaved.
pub fn last_saved() -> Book { @unsaved?.last_saved else @book }

// Changes the book, whether or not there's room to save it. It's for store.stet, which decides
// whether a change may be made.
internal fn save<E>(make_change: pure fn(edit Book) fails E) fails E {
  before = last_saved()
  @slot.change(make_change)

  // The slot also fails if the saved book has been erased or damaged since an earlier failure.
  if @slot.has_failed and stored_book() is none { @slot.set(copy @book) }
  note_outcome(before)
}

// Every write to the slot ends with this.
fn note_outcome(take last_saved: Book) {
  @unsaved = if @slot.has_failed { Unsaved { last_saved, seen_text: stored_text() } } else { none }
}

// Takes in any change that this tab has missed. An unsaved tab goes out of date instead.
pub fn catch_up() {
  edit it = @unsaved else return @slot.read_again()
  was = replace(edit it.seen_text, stored_text())
  if it.seen_text != was and stored_book() is some(newer) { it.newer_book = newer }
}

// Drops this tab's unsaved changes. That needs no room, since the slot has nothing new to write.
pub fn go_on_from_saved() {
  catch_up()
  @slot.set(copy (@unsaved?.newer_book else return))
  history.clear()
  note_outcome(last_saved())
}

pub fn stored_text() -> Text? { Storage.get(:local, "book") }

fn stored_book() -> Book? { read_book(try stored_text()) }
