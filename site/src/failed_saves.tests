// What becomes of changes that the browser had no room for, in one tab or two.
import json
import test_tabs { BrowserTab, css, open_tab }
import ./driving { cell, row_texts, stored_book }
import ./rules/book { Book }

with test_tabs

const gulls = "The Lesser Gulls"
const from_2030 = "1/1/30 1y print exclusive"
const go_on = "Go on from the saved book…"

fn type_deal(tab: BrowserTab, feature: Str, paper: Str, terms: Str) {
  tab.press_in(cell(feature, paper), "1")
  tab.type("New deal for {feature}, {paper}", terms)
}

fn sell(tab: BrowserTab, feature: Str, paper: Str, terms: Str) {
  type_deal(tab, feature, paper, terms)
  tab.press("enter")
}

fn says_out_of_date(tab: BrowserTab) -> Bool { tab.has_text(css("body"), "is out of date") }

fn latest_backup(tab: BrowserTab) -> Book {
  json.try_decode<Book>(tab.downloads().last()?.text() else "") else panic("there's a backup")
}

// The first has a deal that wasn't saved, and there's room again.
fn two_tabs() -> (BrowserTab, BrowserTab) {
  (tab, other) = (open_tab("/"), open_tab("/"))
  tab.set_storage_full(true)
  sell(tab, "Overdue", "Elk Eagle", "1y print")
  tab.set_storage_full(false)
  (tab, other)
}

test "once another tab has saved, a tab with unsaved changes refuses more, and offers a backup" {
  (tab, other) = two_tabs()
  expect not says_out_of_date(tab) and tab.is_enabled("Undo")
  sell(other, gulls, "Cedar Post", from_2030)
  expect says_out_of_date(tab) and not says_out_of_date(other)

  saved = stored_book(other)
  sell(tab, gulls, "Alder Beacon", from_2030)
  expect tab.has_text(css(".toasts"), "nothing was changed")
  for key in ["escape", "ctrl+z"] { tab.press(key) }
  expect tab.is_disabled("Undo") and stored_book(tab) == saved

  tab.click("Download a backup")
  own = latest_backup(tab)
  expect own.deals.size == 23
  added = own.deals.values()[22]
  expect (own.features[added.feature].name, own.papers[added.paper].name)
    == ("Overdue", "Elk Eagle")
}

test "going on from the saved book asks first, and then finds the clash that was missed" {
  (tab, other) = two_tabs()
  sell(other, gulls, "Cedar Post", from_2030)
  tab.click(go_on)
  expect tab.has_text(css("dialog"), "The unsaved changes in this tab will go.")
  tab.click("Cancel")
  expect says_out_of_date(tab) and row_texts(tab, "Overdue")[4] != "Available"

  for target in [go_on, "Discard and go on"] { tab.click(target) }
  expect tab.count(css(".alert")) == 0 and tab.is_disabled("Undo")
  expect row_texts(tab, "Overdue")[4] == "Available"
  expect row_texts(tab, gulls)[3] == "Exclusive Jan ’30–Dec ’30"

  type_deal(tab, gulls, "Alder Beacon", from_2030)
  expect tab.has_text(css(".broken li"), "Print in Boone County")
  tab.click("Save with a clash")
  for reloads in [false, true] {
    for it in [tab, other] {
      if reloads { it.reload() }
      row = row_texts(it, gulls)
      expect row[0].starts_with("Clash") and row[3].starts_with("Clash")
    }
  }

  expect tab.browser_messages().is_empty()
}

test "a tab is out of date even if the other's change is what made room" {
  (tab, other) = two_tabs()
  for target in ["Edit Stargazer", "Delete…", "Delete feature"] { other.click(target) }
  expect says_out_of_date(tab)
  sell(tab, gulls, "Alder Beacon", from_2030)
  expect row_texts(tab, gulls)[0] == "Available" and stored_book(tab).features.size == 8
}
