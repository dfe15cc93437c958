// Reads a backup, or the book that's saved in the browser. Either may have been edited by hand.
import json
import ./book { Book }

// This is none if the text isn't a book, or refers to something missing.
pub fn read_book(text: Str) -> Book? {
  var found = try json.try_decode<Book>(text)
  found.renew_ids()
  found.spread_counties()
  found
}
