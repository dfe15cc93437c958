// A change is decided from what the page shows, so it's made only to the book that was shown.
import test_tabs { BrowserTab, css, open_tab }
import ./driving { cell, row_texts }

with test_tabs

const fork = "The Frugal Fork"

fn begin_sale(tab: BrowserTab, paper: Str) {
  tab.click(cell(fork, paper))
  tab.press("enter")
}

// The sample, once the Ledger has bought an exclusive that reaches the Beacon.
fn book_with_a_sale() -> Text? {
  other = open_tab("/", browser: "other")
  begin_sale(other, "Lakeside Ledger")
  other.press("enter")
  other.stored(:local, "book")
}

test "a deal that was said to break no promise isn't saved into a clash that this tab had missed" {
  (tab, newest) = (open_tab("/"), book_with_a_sale())
  begin_sale(tab, "Alder Beacon")
  tab.store(:local, "book", newest, is_heard: false)
  expect tab.is_visible("Breaks no promise.")
  tab.click("Save deal")
  expect tab.stored(:local, "book") == newest
  tab.click("Save with a clash")
  expect row_texts(tab, fork)[..2].all(text => text.starts_with("Clash"))
}

test "a tab that still shows the sample doesn't erase a real book without asking" {
  (tab, newest) = (open_tab("/"), book_with_a_sale())
  tab.store(:local, "book", newest, is_heard: false)
  tab.click("start your own")
  expect tab.stored(:local, "book") == newest and not tab.is_visible("start your own")
}

test "deleting a paper takes no more deals than its question counted" {
  (tab, other) = (open_tab("/"), open_tab("/"))
  tab.click("Edit Lakeside Ledger")
  tab.click("Delete this paper")
  begin_sale(other, "Lakeside Ledger")
  other.press("enter")
  expect tab.is_visible("This also deletes its 2 deals.")
  tab.click("Delete paper")
  expect row_texts(tab, fork)[1] == "Exclusive Apr ’27–Mar ’28"
  tab.click("Delete this paper")
  expect tab.is_visible("This also deletes its 3 deals.")
}

test "a backup has the change that this tab had missed" {
  (tab, newest) = (open_tab("/"), book_with_a_sale())
  tab.click("Your book")
  tab.store(:local, "book", newest, is_heard: false)
  tab.click("Download a backup")
  expect tab.downloads()[0].text() == newest
}
