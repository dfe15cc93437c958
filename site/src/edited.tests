// Backups that have been edited by hand.
import json
import test_tabs { BrowserTab, css, open_tab }
import ./driving { cell, open_backup, open_saved }
import ./rules/book { Book }
import ./rules/helpers { day }
import ./rules/sketches { Saved }
import ./sample { sample_book }

with test_tabs

fn sample() -> Saved {
  json.decode<Saved>(json.encode(sample_book(day("2027-03-01"))))
}

fn stored_book(tab: BrowserTab) -> Book { json.decode<Book>(tab.stored(:local, "book") else "") }

fn add_deal(tab: BrowserTab) {
  tab.click(cell("The Frugal Fork", "Alder Beacon"))
  for _ in 0..2 { tab.press("enter") }
}

test "a backup with the largest next_id opens, takes a deal, and opens again" {
  text = Saved { ..sample(), next_id: 9223372036854775807 }.text()
  tab = open_tab("/")
  open_backup(tab, text)
  expect stored_book(tab).deals.size == 22
  add_deal(tab)
  expect stored_book(tab).deals.size == 23
  open_backup(tab, text)
  tab.click("Replace")
  expect stored_book(tab).deals.size == 22
}

test "a book that an earlier version opened from such a backup still takes a deal" {
  tab = open_saved(Saved { ..sample(), next_id: 9223372036854775807 }.text())
  add_deal(tab)
  expect stored_book(tab).deals.size == 23
}
