// The book, which is saved in the browser. Every change goes through `change`, so it can be undone.
import storage
import extra/undo
import widgets/dialog
import widgets/toasts
import ../rules/book { Book, Gone, NameTaken, UnlikelyYear }
import ../rules/clash { all_clashes }
import ../rules/county_index { CountyIndex }
import ../rules/flaws { papers_with_no_county, twins_in }
import ../rules/reading { read_book }
import ../sample { sample_book }
import ../wording { year_advice }
import ./clock

// The sample stays as it is, even if the page is left open into another month.
var opened_on = clock.today

var history = undo.History<Book>.new(max_steps: 100)

// Undo would erase what another tab has done, so its changes end this tab's history.
live slot = storage.slot(
  "book",
  sample_book(@opened_on),
  from_text: read_book,
  shows_notice: false,
  on.outside_change: @history.clear(),
)

// Once a save has failed, the slot stops hearing other tabs, so their saves are looked for here.
live other_tabs = storage.watch("book", on.outside_change: catch_up())
var seen_text: Text? = none

// The book before this tab's changes began to go unsaved, and what another tab has saved since.
pub var last_saved = Book()
var newer_book: Book? = none

pub live book = @slot.value
pub live is_untouched_sample = @slot.found is none
pub live is_unreadable = @slot.is_unreadable
pub live is_unsaved = @slot.has_failed
pub live is_out_of_date = @newer_book is not none
pub live county_names = @book.counties.map((_, county) => county.name).sorted()
pub live county_index = CountyIndex(@book.counties)
pub live twins = twins_in(@book)
pub live unplaced_papers = papers_with_no_county(@book)
pub live promises = @book.promises()
pub live clashes = all_clashes(@promises)

pub live can_undo = @history.can_undo()
pub live can_redo = @history.can_redo()

// Makes a change as one step, and says `news` once it's made. Returns whether it was.
pub fn change(
  news: Str,
  make_change: pure fn(edit Book) fails Gone | NameTaken | UnlikelyYear,
) -> ignorable Bool {
  change_as_shown(copy @book, news, make_change)
}

// What to ask before a change that takes something away.
pub data Question { title: Text, detail: Text, accept: Text }

// The same, once the person has agreed to it.
pub fn change_if_sure(
  take question: Question,
  take news: Text,
  make_change: pure fn(edit Book) fails Gone | NameTaken | UnlikelyYear,
) -> ignorable Bool {
  shown = copy @book
  is_sure = await dialog.confirm(
    question.title,
    detail: question.detail,
    accept: question.accept,
    is_destructive: true,
  )
  is_sure and change_as_shown(shown, news, make_change)
}

data Outdated {}

// A frozen tab may have missed another's change, and a question may have been open during one.
// What the person was told, such as "Breaks no promise", may then be false.
pub fn change_as_shown(
  shown: Book,
  news: Str,
  make_change: pure fn(edit Book) fails Gone | NameTaken | UnlikelyYear,
) -> ignorable Bool {
  catch_up()
  if @is_out_of_date {
    toasts.show("This tab lacks what another has saved, so nothing was changed.", kind: :error)
    return false
  }

  save(newest => {
    if newest != shown { fail Outdated {} }
    make_change(edit newest)
  }) catch refusal {
    why = match refusal {
      Outdated(_) => "Another tab has just changed the book. Check this, and try again."
      Gone(_) => "That has been deleted meanwhile, so nothing was changed."
      NameTaken(_) => "Another county has that name, so nothing was changed."
      UnlikelyYear(_) => year_advice
    }

    toasts.show(why, kind: :error)
    return false
  }

  if shown != @book { @history.record(shown) }
  if not @slot.has_failed { toasts.show(news, duration: 3s) }
  true
}

fn save<E>(make_change: pure fn(edit Book) fails E) fails E {
  if not @is_unsaved { @last_saved = @book }
  @slot.change(make_change)

  // The slot also fails if the saved book has been erased or damaged since an earlier failure.
  if @is_unsaved and saved_book() is none { @slot.set(copy @book) }
}

fn saved_book() -> Book? { read_book(try Storage.get(:local, "book")) }

// Takes in any change that this tab has missed. A tab with unsaved changes goes out of date
// instead.
pub fn catch_up() {
  was = replace(edit @seen_text, Storage.get(:local, "book"))
  if not @is_unsaved { return @slot.read_again() }
  if @seen_text != was and saved_book() is some(saved) {
    @newer_book = saved
    @history.clear()
  }
}

// Drops this tab's unsaved changes. That needs no room, since the slot has nothing new to write.
pub fn go_on_from_saved() {
  catch_up()
  @slot.set(@newer_book.take() else return)
}

pub fn undo_change() {
  catch_up()
  var restored = copy @book
  if @history.undo(edit restored) { save(newest => newest.go_back_to(restored)) }
}

pub fn redo_change() {
  catch_up()
  var restored = copy @book
  if @history.redo(edit restored) { save(newest => newest.go_back_to(restored)) }
}
