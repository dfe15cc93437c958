// The book, which is saved in the browser. Every change goes through `change`, so it can be undone.
import locale
import storage
import time { Date }
import extra/undo
import widgets/toasts
import ../rules/book { Book, Gone, NameTaken }
import ../rules/clash { all_clashes }
import ../rules/flaws { flaws_of }
import ../sample { sample_book }

var opened_on = local_today()
pub var today = local_today()

var history = undo.History<Book>.new(max_steps: 100)

// Undo would erase what another tab has done, so its changes end this tab's history.
live slot = storage.slot("book", sample_book(@opened_on), on.outside_change: @history.clear())

pub live book = @slot.value
pub live is_untouched_sample = @slot.found is none
pub live is_unreadable = @slot.is_unreadable
pub live county_names = @book.counties.map((_, county) => county.name).sorted()
pub live flaws = flaws_of(@book)
pub live promises = @book.promises()
pub live clashes = all_clashes(@promises)

pub live can_undo = @history.can_undo()
pub live can_redo = @history.can_redo()

// Makes a change as one step, and says `news` once it's made. Returns whether it was.
pub fn change(news: Str, make_change: pure fn(edit Book) fails Gone | NameTaken) -> ignorable Bool {
  before = @slot.change(newest => {
    unchanged = copy newest
    make_change(edit newest)
    unchanged
  }) catch refusal {
    why = match refusal {
      Gone(_) => "That has been deleted meanwhile"
      NameTaken(_) => "Another county has that name"
    }

    toasts.show("{why}, so nothing was changed.", kind: :error)
    return false
  }

  if before != @book { @history.record(before) }
  if not @slot.has_failed { toasts.show(news, duration: 3s) }
  true
}

// A tab that was frozen may have missed another's change. Returns whether this one had.
pub fn catch_up() -> Bool {
  shown = copy @book
  @slot.read_again()
  @book != shown
}

pub fn undo_change() {
  @slot.read_again()
  var restored = copy @book
  if @history.undo(edit restored) { @slot.set(restored) }
}

pub fn redo_change() {
  @slot.read_again()
  var restored = copy @book
  if @history.redo(edit restored) { @slot.set(restored) }
}

fn local_today() -> Date { locale.local_date(Clock.now()) else time.date(Clock.now()) }

// The page may be left open overnight.
task follow_the_date {
  loop {
    await sleep(1m)
    @today = local_today()
  }
}
