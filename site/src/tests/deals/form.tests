// Adding, changing and deleting a deal with its form.
import test_tabs { BrowserTab, css, open_tab, role }
import ../driving { cell, legend, row_texts }

with test_tabs

fn begin_deal(tab: BrowserTab, feature: Str, paper: Str) {
  tab.click(cell(feature, paper))
  tab.click("Add a deal")
}

test "a new deal starts from the first clear term, and shades its neighbors once it's saved" {
  tab = open_tab("/")
  begin_deal(tab, "The Lesser Gulls", "Union Dispatch")
  expect (tab.value("First day"), tab.value("Last day")) == ("2027-11-01", "2028-10-31")
  expect tab.is_visible("Breaks no promise.")
  tab.click("Save deal")
  tab.reload()
  expect row_texts(tab, "The Lesser Gulls")[1..7] == [
    "Opens Nov 1, 2028 3 of 4 clear",
    "Opens Nov 1, 2028 6 of 7 clear",
    "Available",
    "Available",
    "Available",
    "Exclusive Nov ’27–Oct ’28",
  ]
}

test "a deal that starts a day too soon is warned of, and then shows in both cells" {
  tab = open_tab("/")
  begin_deal(tab, "The Lesser Gulls", "Union Dispatch")
  tab.type("First day", "2027-10-31")
  expect tab.texts(css(".broken li"))
    == ["Clashes with Harbor Herald (exclusive print + online) Print in Vale County, Oct 31, 2027"]
  tab.click("Save with a clash")
  expect row_texts(tab, "The Lesser Gulls")[6..]
    == ["Clash Exclusive Oct ’27–Oct ’28", "Clash Exclusive Nov ’26–Oct ’27"]
}

test "a half-filled or backward deal can't be saved, and leaving it changes nothing" {
  tab = open_tab("/")
  before = legend(tab)
  begin_deal(tab, "The Frugal Fork", "Alder Beacon")
  for (last, problem) in [
    ("", "Give the last day, or tick “No end date”."),
    ("2027-03-31", "The last day is before the first."),
    ("2828-03-31", "Check the year: it has to be from 1900 to 2199."),
  ] {
    tab.type("Last day", last)
    expect tab.is_visible(problem) and tab.is_disabled("Save deal")
  }

  tab.click("No end date")
  expect tab.is_enabled("Save deal")
  tab.press("escape")
  expect tab.count(role(:dialog)) == 0 and legend(tab) == before and tab.is_disabled("Undo")
}

test "a clash is settled by changing a deal, which isn't checked against its old self" {
  tab = open_tab("/")
  tab.click(cell("Captain Turnip", "Capital Courier"))
  tab.click("Edit Exclusive print, Jul 1, 2026 – Dec 31, 2027")
  tab.type("Last day", "2027-06-30")
  tab.click("Save deal")
  tab.click("Close panel")
  expect tab.is_visible("1 clash to settle")
  expect row_texts(tab, "Captain Turnip")[5] == "Non-excl. Jul ’27–Jun ’28"
}

test "a deal's form opens with all its terms, so saving it untouched changes nothing" {
  tab = open_tab("/")
  for (feature, paper, terms) in [
    ("Moth & Lantern", "Alder Beacon", "Exclusive print + online, Jan 1, 2026 onward"),
    ("Overdue", "Harbor Herald", "Non-exclusive print, Jul 1, 2025 onward"),
  ] {
    tab.click(cell(feature, paper))
    tab.click("Edit {terms}")
    tab.click("Save deal")
    expect tab.is_disabled("Undo")
  }
}

test "a deal is checked against the other deals in its own cell" {
  tab = open_tab("/")
  tab.click(cell("Small Change", "Capital Courier"))
  tab.click("Edit Non-exclusive print, Dec 1, 2026 – Nov 30, 2027")
  tab.type("Use", "Print + online")
  expect tab.texts(css(".broken li > span")) == ["Clashes with Capital Courier (exclusive online)"]
}

test "a deleted deal comes back with Undo, and goes again with Redo" {
  tab = open_tab("/")
  tab.click(cell("Moth & Lantern", "Alder Beacon"))
  tab.click("Delete Exclusive print + online, Jan 1, 2026 onward")
  tab.click("Delete deal")
  expect row_texts(tab, "Moth & Lantern")[1] == "Available"
  tab.press("ctrl+z")
  expect row_texts(tab, "Moth & Lantern")[1] == "Blocked 3 of 4 clear"
  tab.click("Redo")
  expect row_texts(tab, "Moth & Lantern")[1] == "Available"
}

test "two tabs selling at once keep both deals, see the clash, and can't undo each other" {
  (here, there) = (open_tab("/"), open_tab("/"))
  begin_deal(here, "The Frugal Fork", "Alder Beacon")
  begin_deal(there, "The Frugal Fork", "Lakeside Ledger")
  here.click("Save deal")
  there.click("Save with a clash")
  for tab in [here, there] {
    expect row_texts(tab, "The Frugal Fork")[..2].all(text => text.starts_with("Clash"))
  }

  expect here.is_disabled("Undo") and there.is_enabled("Undo")
}

test "a tab that has missed another's deal can't erase it with Undo or Redo" {
  other = open_tab("/", browser: "other")
  begin_deal(other, "The Frugal Fork", "Lakeside Ledger")
  other.click("Save deal")
  for button in ["Undo", "Redo"] {
    tab = open_tab("/", browser: button)
    begin_deal(tab, "The Frugal Fork", "Alder Beacon")
    tab.click("Save deal")
    if button == "Redo" { tab.click("Undo") }
    tab.store(:local, "book", other.stored(:local, "book"), is_heard: false)
    tab.click(button)
    expect tab.stored(:local, "book") == other.stored(:local, "book")
  }
}

test "a deal can be for a single day" {
  tab = open_tab("/")
  begin_deal(tab, "The Frugal Fork", "Alder Beacon")
  tab.type("Last day", "2027-04-01")
  tab.click("Save deal")
  expect tab.texts(css(".deals li > span")) == ["Apr 1, 2027"]
}

test "the form saves each use, exclusive or not, and Delete takes just the deal that it's on" {
  tab = open_tab("/")
  tab.click(cell("The Frugal Fork", "Alder Beacon"))
  var saved = List<Text>()
  for medium in ["Print", "Online", "Print + online"] {
    for rights in ["Exclusive", "Non-exclusive"] {
      tab.click("Add a deal")
      tab.type("First day", "{2030 + saved.size}-01-01")
      tab.type("Last day", "{2030 + saved.size}-12-31")
      tab.type("Use", medium)
      if rights != "Exclusive" { tab.click("Exclusive in this paper’s counties") }
      tab.click("Save deal")
      saved.push("{rights} {medium.lower_ascii()}")
    }
  }

  expect tab.texts(css(".deals li > strong")) == saved
  tab.click(css(".deals [aria-label^='Delete Exclusive online']"))
  tab.click("Delete deal")
  expect tab.texts(css(".deals li > strong")) == saved.filter(it => it != "Exclusive online")
}
