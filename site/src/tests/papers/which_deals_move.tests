// Which deals move with a territory that's redrawn, and which stay put.
import test_tabs { BrowserTab, css, open_tab }
import ../driving {
  click_each, open_book, open_saved, own_counties_in, row_texts, sample_with_moth_in, sell, sign_in,
  stored_book, the_sample, toggle,
}
import ../../rules/book { Book }
import ../../rules/helpers { exclusive, shared }
import ../../rules/sketches { saved_book }

with test_tabs

const unended = "Those that haven’t ended"

fn listed(tab: BrowserTab, section: Str) -> Text { tab.texts(css(".{section} strong")).join(", ") }

test "a deal's own counties stay put, and don't clash in a county that its paper gains" {
  tab = open_book(sample_with_moth_in(["Cedar", "Holt"]))
  tab.click("Edit Cedar Post")
  for county in ["Cedar", "Grant"] { toggle(tab, county) }
  expect tab.is_checked("All")
    and tab.is_visible("Starts no new clash.")
    and listed(tab, "ended") == ""
  expect tab.texts(css(".shifted small"))
    == ["Online in Boone and Grant counties, Jan 1, 2027 – Dec 31, 2027"]
  expect listed(tab, "moving-deals") == "Overdue, Ask Aunt Vera, Stargazer"
  expect tab.texts(css(".staying li")) == [
    "Moth & Lantern Exclusive print, Apr 1, 2027 – Mar 31, 2028 Only in Cedar and Holt counties",
  ]

  tab.click("Save paper")
  expect tab.is_visible("2 clashes to settle")
  expect own_counties_in(stored_book(tab)) == ["Moth & Lantern, Cedar Post: Cedar Holt"]
}

fn book_with_an_old_clash() -> Book {
  var book = the_sample()
  sign_in(
    edit book,
    "The Frugal Fork",
    "Capital Courier",
    exclusive("2025-01-01", "2025-12-31"),
    [],
  )
  sign_in(edit book, "The Frugal Fork", "Quarry Times", shared("2025-06-01", "2026-05-31"), [])
  book
}

test "all the deals move, or those that haven't ended, or none, just as the preview shows" {
  tab = open_book(book_with_an_old_clash())
  for (choice, settled, staying, left) in [
    ("None", "", "Captain Turnip, Moth & Lantern, Ask Aunt Vera, The Frugal Fork", 3),
    (unended, "Captain Turnip", "The Frugal Fork", 2),
    ("All", "Captain Turnip, The Frugal Fork", "", 1),
  ] {
    expect tab.is_visible("3 clashes to settle")
    tab.click("Edit Quarry Times")
    toggle(tab, "Pike")
    expect tab.is_checked("All")
    tab.click(choice)
    expect listed(tab, "ended") == settled and listed(tab, "staying") == staying
    expect tab.count(css(".moving-deals li, .staying li")) == 4
    preview = tab.texts(css(".cell"))

    tab.click("Save paper")
    expect tab.texts(css(".cell")) == preview and tab.count(css(".clashes li")) == left
    expect own_counties_in(stored_book(tab))
        .join(", ")
        .replace(", Quarry Times: Knox Pike Quarry Rush York", "")
      == staying
    expect row_texts(tab, "Small Change")[5] == "Available"
    tab.click("Undo")
    expect stored_book(tab) == book_with_an_old_clash() and tab.is_disabled("Undo")
  }
}

test "a deal that ends today hasn't ended, and one with a mistyped year stays put like any other" {
  tab = open_saved(
    saved_book(["Ash", "Birch"], [("Star", [0, 1], exclusive("1027-01-01", "2027-02-28"))]).text()
  )
  sell(tab, "Moth", "Star", "3/1/27 to 3/1/27")
  click_each(tab, ["Edit Star", "Remove: Ash", unended, "Save paper"])
  expect stored_book(tab).promises().map(it => (it.right.terms.last.day, it.right.counties.size))
    == [(28, 2), (1, 1)]
}

test "no deal changes if the counties haven't, and Revert forgets the choice" {
  tab = open_tab("/")
  click_each(tab, ["Edit Quarry Times", "Remove: Pike", "None", "Revert", "Remove: Knox"])

  expect tab.is_checked("All")
  tab.click("None")
  tab.type("Paper’s name", "Quarry Star")
  toggle(tab, "Knox")
  expect tab.is_checked("None")
  tab.click("Save paper")
  expect stored_book(tab).deals == the_sample().deals
}

test "a paper that had no county has none for its deals to keep, so it offers no choice" {
  tab = open_saved(
    saved_book(["Ash"], [("Star", [], exclusive("2020-01-01", "2020-12-31"))]).text()
  )
  tab.click("Edit Star")
  toggle(tab, "Ash")
  expect tab.count(css(".moving")) == 0 and listed(tab, "moving-deals") == "Moth"
}

test "deals that stay put keep the territory as another tab last saved it" {
  (tab, other) = (open_tab("/"), open_tab("/"))
  click_each(tab, ["Edit Harbor Herald", "Remove: Cove", "None"])
  click_each(other, ["Edit Harbor Herald", "Remove: Bluff", "Save paper"])
  expect tab.texts(css(".staying .only-in"))
    == List<Text>.filled(3, "Only in Cove, Vale, and Wayne counties")
  tab.click("Save paper")
  expect own_counties_in(stored_book(other)).map(text => text.ends_with(": Cove Vale Wayne"))
    == [true, true, true]
}
