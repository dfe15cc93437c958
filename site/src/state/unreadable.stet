// Saved books that couldn't be read, which are handed back as files.
import browser
import ../rules/reading { read_book }
import ./saving

// The text of each saved book that couldn't be read, oldest first. Before the slot saves over one,
// it copies it to "book.unread", or else to "book.unread.2" and so on.
pub fn books() -> List<Text> {
  var texts = Storage.keys(:local)
    .filter(key => key.starts_with("book.unread"))
    .sorted_by(key => key.size)
    .filter_map(key => Storage.get(:local, key))
  if saving.is_unreadable and saving.stored_text() is some(text) and read_book(text) is none {
    texts.retain(other => other != text)
    texts.push(text)
  }

  texts
}

pub fn download(text: Str) {
  Files.download(File([text], "territory-grid-unreadable.json"))
}
