// A change is decided from what the page shows, so it's made only to the book that was shown.
import json
import test_tabs { BrowserTab, css, open_tab }
import ../driving {
  add_feature, cell, click_each, county, open_book, row_texts, sell_first_clear_term, tile,
}
import ../../rules/book { Book, Deal, Feature }
import ../../rules/helpers { add_county_on, exclusive }
import ../../rules/tiles { Tile }

with test_tabs

const fork = "The Frugal Fork"

// The sample, once the Ledger has bought an exclusive that reaches the Beacon.
fn book_with_a_sale() -> Text? {
  other = open_tab("/", browser: "other")
  sell_first_clear_term(other, fork, "Lakeside Ledger")
  other.stored(:local, "book")
}

test "a deal that was said to break no promise isn't saved into a clash that this tab had missed" {
  (tab, newest) = (open_tab("/"), book_with_a_sale())
  tab.click(cell(fork, "Alder Beacon"))
  tab.press("enter")
  tab.store(:local, "book", newest, is_heard: false)
  expect tab.is_visible("Breaks no promise.")
  tab.click("Save deal")
  expect tab.stored(:local, "book") == newest
  tab.click("Save with a clash")
  expect row_texts(tab, fork)[..2].all(text => text.starts_with("Clash"))
}

test "a tab that still shows the sample doesn't erase a real book without asking" {
  (tab, newest) = (open_tab("/"), book_with_a_sale())
  tab.store(:local, "book", newest, is_heard: false)
  tab.click("start your own")
  expect tab.stored(:local, "book") == newest and not tab.is_visible("start your own")
}

test "deleting a paper takes no more deals than its question counted" {
  (tab, other) = (open_tab("/"), open_tab("/"))
  tab.click("Edit Lakeside Ledger")
  tab.click("Delete this paper")
  sell_first_clear_term(other, fork, "Lakeside Ledger")
  expect tab.is_visible("This also deletes its 2 deals.")
  tab.click("Delete paper")
  expect row_texts(tab, fork)[1] == "Exclusive Apr ’27–Mar ’28"
  tab.click("Delete this paper")
  expect tab.is_visible("This also deletes its 3 deals.")
}

test "a backup has the change that this tab had missed" {
  (tab, newest) = (open_tab("/"), book_with_a_sale())
  tab.click("Your book")
  tab.store(:local, "book", newest, is_heard: false)
  tab.click("Download a backup")
  expect tab.downloads()[0].text() == newest
}

// Every way that the page has of changing the book, and whether it asks first.
table Change     | asks: Bool {
  type_deal      | false
  add_deal       | false
  amend_deal     | false
  sign_bundle    | false
  sign_in_part   | false
  add_feature    | false
  edit_feature   | false
  save_paper     | false
  rename_county  | false
  put_on_tile    | false
  remove_county  | false
  delete_deal    | true
  delete_feature | true
  delete_paper   | true
  replace_book   | true
  merge_twins    | true
  merge_by_name  | true
}

// The clicks that make a change. The last of them saves it.
fn Change.clicks(self) -> List<Text> {
  place = cell("Moth", "Star")
  match self {
    :type_deal => [place, "Save deal"]
    :add_deal => [place, "Add a deal", "Save deal"]
    :amend_deal => [place, css("[data-tip=Edit]"), "No end date", "Save deal"]
    :sign_bundle => [place, "Try a bundle", css(".panel-footer button")]
    :sign_in_part => [cell("Moth", "Post"), "Try a bundle", "Sign 1 deal just there"]
    :add_feature => ["Add a feature", "Save feature"]
    :edit_feature => ["Edit Moth", "Save feature"]
    :save_paper => ["Edit Star", tile("Birch"), "Save paper"]
    :rename_county => ["Counties", county("Ash"), "Rename"]
    :put_on_tile => ["Counties", "Rearrange", county("Ash"), county("Birch")]
    :remove_county => ["Counties", county("Birch"), "Remove from the map"]
    :delete_deal => [place, css("[data-tip=Delete]"), "Delete deal"]
    :delete_feature => ["Edit Moth", "Delete…", "Delete feature"]
    :delete_paper => ["Edit Star", "Delete this paper", "Delete paper"]
    :replace_book => ["Your book", "Start empty", "Replace"]
    :merge_twins => ["Merge them…", "Merge"]
    :merge_by_name => ["Counties", county("Birch"), "Rename", "Merge"]
  }
}

// Does all but the last click.
fn Change.begin(self, tab: BrowserTab) {
  clicks = @clicks()
  for target in clicks[..clicks.size - 1] {
    if target == "Rename" { tab.type("County’s name", "Ash") }
    tab.click(target)
  }

  match self {
    :type_deal => tab.press("enter")
    :add_feature | :edit_feature => tab.type("Title", "Owl")
    :rename_county => tab.type("County’s name", "Oak")
    else => {}
  }
}

fn small_book() -> Book {
  var book = Book()
  feature = book.add_feature(Feature { name: "Moth", kind: :comic })
  paper = book.save_paper(none, "Star", ["Ash"])
  add_county_on(edit book, "Birch", Tile { column: 1, row: 0 })
  book.save_paper(none, "Post", ["Ash", "Cedar"])
  book.sign(Deal { feature, paper, terms: exclusive("2027-01-01", "2027-12-31") })

  // Only a saved book can have a county twice.
  add_county_on(edit book, "Twin", Tile { column: 3, row: 0 })
  json.try_decode<Book>(json.encode(book).replace("Twin", "A-sh")) else panic("it's still a book")
}

test "no change is made to a book that it wasn't decided on, and a second try makes it" {
  set_time_limit(120s)
  var newer = small_book()
  newer.add_feature(Feature { name: "Gull", kind: :comic })
  for change in Change.all {
    // A question is about the book as it was when it was asked, even if the tab hears of another.
    for is_heard in [false, true] {
      if is_heard and not change.asks { continue }
      tab = open_book(small_book())
      change.begin(tab)
      tab.store(:local, "book", json.encode(newer), is_heard: is_heard)
      clicks = change.clicks()
      tab.click(clicks[clicks.size - 1])
      expect (change, tab.stored(:local, "book")) == (change, json.encode(newer))
      expect tab.has_text(css(".toasts"), "Another tab has just changed the book")

      // Whatever was typed or ticked is still there.
      again = if change.asks or change == :put_on_tile { 2 } else { 1 }
      click_each(tab, clicks[clicks.size - again..])
      expect tab.stored(:local, "book") != json.encode(newer)
      tab.close()
    }
  }
}

// The small book, with a feature that the browser had no room for.
fn with_unsaved_change() -> BrowserTab {
  tab = open_book(small_book())
  tab.set_storage_full(true)
  add_feature(tab, "Wren")
  tab.set_storage_full(false)
  tab
}

fn backup_of(tab: BrowserTab) -> Text? {
  if tab.is_visible("Cancel") { tab.click("Cancel") }
  if not tab.is_visible("Done") { tab.click("Your book") }
  tab.click(css("dialog button", text: "Download a backup"))
  tab.downloads().last()?.text()
}

test "no change is made to an unsaved book once another tab has saved, even if that was missed" {
  set_time_limit(120s)
  change = Change.all[each(0..Change.all.size)]
  var newer = small_book(), unsaved = small_book()
  newer.add_feature(Feature { name: "Gull", kind: :comic })
  unsaved.add_feature(Feature { name: "Wren", kind: :comic })

  tab = with_unsaved_change()
  change.begin(tab)
  tab.store(:local, "book", json.encode(newer), is_heard: false)
  clicks = change.clicks()
  tab.click(clicks[clicks.size - 1])
  expect tab.stored(:local, "book") == json.encode(newer)
  expect backup_of(tab) == json.encode(unsaved)
  expect tab.has_text(css(".alert"), "is out of date")
}

test "every change that the browser has no room for is warned of, and none is said to be saved" {
  set_time_limit(120s)
  change = Change.all[each(0..Change.all.size)]
  tab = open_book(small_book())
  tab.set_storage_full(true)
  change.begin(tab)
  clicks = change.clicks()
  tab.click(clicks[clicks.size - 1])
  expect tab.count(css(".alert"), showing: "aren’t saved") == 1
  expect tab.texts(css(".toasts")).all(text => text.is_empty())
  expect backup_of(tab) != tab.stored(:local, "book") and not tab.has_text(css("dialog"), "kept")
}
