// Downloading a backup of the book, and replacing the book with another.
import browser
import json
import ../rules/book { Book }
import ../wording { contents_text }
import ./clock
import ./panel
import ./saving
import ./store { Question }

pub fn download_backup() {
  saving.catch_up()
  Files.download(File([json.encode(store.book)], "territory-grid-{clock.today}.json"))
}

// Asks first, unless there's nothing to lose. Returns whether the book was replaced.
pub fn replace_book(take next: Book, news: Str) -> Bool {
  if not await panel.may_close() { return false }
  question = Question {
    title: "Replace your book?",
    detail: "Your {contents_text(store.book)} will go. Undo can bring them back at first, but only a backup keeps them.",
    accept: "Replace",
  }

  is_replaced = if saving.is_untouched_sample {
    store.change(news, book => book.replace_with(next))
  } else {
    await store.change_if_sure(question, news, book => book.replace_with(next))
  }

  if is_replaced { panel.reset() }
  is_replaced
}
