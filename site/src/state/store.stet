// The book, what follows from it, and the ways to change it. A new change goes through
// `change_as_shown`, which makes it a step for Undo. A tab that's out of date refuses those, and
// Undo and Redo too.
import widgets/dialog
import widgets/toasts
import ../rules/book { Book, Gone, NameTaken, UnlikelyYear }
import ../rules/clash { all_clashes }
import ../rules/county_index { CountyIndex }
import ../rules/flaws { papers_with_no_county, twins_in }
import ../wording { year_advice }
import ./history
import ./saving

pub live book = saving.book
pub live county_names = @book.counties.map((_, county) => county.name).sorted()
pub live county_index = CountyIndex(@book.counties)
pub live twins = twins_in(@book)
pub live unplaced_papers = papers_with_no_county(@book)
pub live promises = @book.promises()
pub live clashes = all_clashes(@promises)

// Makes a change as one step, and says `news` once it's made. Returns whether it was.
pub fn change(
  news: Str,
  make_change: pure fn(edit Book) fails Gone | NameTaken | UnlikelyYear,
) -> ignorable Bool {
  change_as_shown(copy @book, news, make_change)
}

// What to ask before a change that takes something away.
pub data Question { title: Text, detail: Text, accept: Text }

// The same, once the person has agreed to it.
pub fn change_if_sure(
  take question: Question,
  take news: Text,
  make_change: pure fn(edit Book) fails Gone | NameTaken | UnlikelyYear,
) -> ignorable Bool {
  shown = copy @book
  is_sure = await dialog.confirm(
    question.title,
    detail: question.detail,
    accept: question.accept,
    is_destructive: true,
  )
  is_sure and change_as_shown(shown, news, make_change)
}

// The book isn't the one that was shown. The tab has caught up by now, so it can be tried again.
data MissedChange {}

// A frozen tab may have missed another's change, and a question may have been open during one.
// What the person was told, such as "Breaks no promise", may then be false.
pub fn change_as_shown(
  shown: Book,
  news: Str,
  make_change: pure fn(edit Book) fails Gone | NameTaken | UnlikelyYear,
) -> ignorable Bool {
  saving.catch_up()
  if saving.is_out_of_date {
    toasts.show("This tab lacks what another has saved, so nothing was changed.", kind: :error)
    return false
  }

  saving.save(newest => {
    if newest != shown { fail MissedChange {} }
    make_change(edit newest)
  }) catch refusal {
    why = match refusal {
      MissedChange(_) => "Another tab has just changed the book. Check this, and try again."
      Gone(_) => "That has been deleted meanwhile, so nothing was changed."
      NameTaken(_) => "Another county has that name, so nothing was changed."
      UnlikelyYear(_) => year_advice
    }

    toasts.show(why, kind: :error)
    return false
  }

  if shown != @book { history.record(shown) }
  if not saving.is_unsaved { toasts.show(news, duration: 3s) }
  true
}

pub live can_undo = history.has_earlier and not saving.is_out_of_date
pub live can_redo = history.has_later and not saving.is_out_of_date

pub fn undo_change() {
  saving.catch_up()
  if @can_undo { restore(history.step_back(@book)) }
}

pub fn redo_change() {
  saving.catch_up()
  if @can_redo { restore(history.step_forward(@book)) }
}

fn restore(version: Book) { saving.save(newest => newest.go_back_to(version)) }
