// What the overview and a cell's panel show, and moving among the cells.
import test_tabs { css, open_tab }
import ../driving { cell, is_marked, sell }

with test_tabs

test "each clash is listed with the county, medium and dates that it's over" {
  tab = open_tab("/")
  expect tab.is_visible("2 clashes to settle")
  expect tab.texts(css(".clashes li")) == [
    "Captain Turnip Capital Courier and Quarry Times Print in Pike County, Jul 1, 2027 – Dec 31, 2027",
    "Ask Aunt Vera Alder Beacon and Cedar Post Online in Boone County, Jan 1, 2027 – Dec 31, 2027",
  ]
}

test "a clash can be read from either of its cells" {
  tab = open_tab("/")
  shared = "Print in Pike County, Jul 1, 2027 – Dec 31, 2027"
  tab.click(cell("Captain Turnip", "Capital Courier"))
  expect tab.texts(css(".rival")) == ["Clashes with Quarry Times {shared}"]
  expect is_marked(tab, "Captain Turnip", "Quarry Times", "related")
  tab.click(css(".rival button"))
  expect tab.texts(css(".rival")) == ["Clashes with Capital Courier {shared}"]
  tab.click("Close panel")
  expect tab.is_visible("2 clashes to settle") and tab.count(css(".related")) == 0
}

test "an opening names its whole term, and every deal that delays it" {
  tab = open_tab("/")
  tab.click(cell("Pickle Street", "Cedar Post"))
  expect tab.texts(css(".verdict"))
    == ["Opens Jan 1, 2029 Exclusive print, Jan 1, 2029 – Dec 31, 2029, is clear throughout."]
  expect tab.texts(css(".obstacles li")) == [
    "Capital Courier is in the way Exclusive print, Sep 1, 2026 – Aug 31, 2027",
    "Elk Eagle is in the way Exclusive print, Jan 1, 2028 – Dec 31, 2028",
  ]
  expect tab.count(css(".related")) == 2
}

test "the arrows move among the cells, and stop at the edge" {
  tab = open_tab("/")
  tab.click(cell("Captain Turnip", "Alder Beacon"))
  for key in ["left", "down", "right"] { tab.press(key) }
  expect tab.is_focused(cell("Moth & Lantern", "Lakeside Ledger"))
  expect tab.texts(css(".verdict strong")) == ["Blocked"]
  tab.press("ctrl+end")
  expect tab.is_focused(cell("The Frugal Fork", "Harbor Herald"))
}

test "the timeline draws each nearby deal, the offer and the opening to one scale" {
  tab = open_tab("/")
  tab.click(cell("Pickle Street", "Cedar Post"))
  expect tab.texts(css(".lane")) == [
    "Capital Courier Exclusive print", "Elk Eagle Exclusive print",
    "Your offer Exclusive print", "First clear term Exclusive print",
  ]

  // The scale runs for the 1,127 days from March 1, 2027 to March 31, 2030.
  whole = tab.bounding_box(css(".timeline"))
  days = tab.bounding_boxes(css(".bar")).map(bar => {
    (((bar.x - whole.x) / whole.width * 1127.0).round(), (bar.width / whole.width * 1127.0).round())
  })

  expect days == [(0.0, 184.0), (306.0, 366.0), (31.0, 366.0), (672.0, 365.0)]
}

test "the map shows which of a paper's counties are the trouble" {
  tab = open_tab("/")
  tab.click(cell("Pickle Street", "Cedar Post"))
  expect tab.texts(css(".tile.served")) == ["Boone", "Cedar"]
  expect tab.texts(css(".tile.waiting")) == ["Dunn", "Holt"]
  expect tab.count(css(".tile")) == 27

  tab.click(cell("Captain Turnip", "Quarry Times"))
  expect tab.texts(css(".tile.contested")) == ["Pike"]
  expect tab.texts(css(".tile.served")) == ["Knox", "Quarry", "Rush", "York"]
}

test "the deals that end within 180 days are listed, soonest first" {
  tab = open_tab("/")

  // Pickle Street's deal with the Courier ends on day 183.
  expect tab.texts(css(".ending li")) == [
    "The Lesser Gulls at Lakeside Ledger Exclusive print, through Mar 31, 2027",
    "Overdue at Lakeside Ledger Exclusive print, through May 31, 2027",
    "Small Change at Union Dispatch Non-exclusive print, through Jul 31, 2027",
    "Stargazer at Cedar Post Exclusive print + online, through Jul 31, 2027",
  ]
}

test "the timeline reaches a distant deal that blocks an open-ended offer" {
  tab = open_tab("/")
  sell(tab, "The Frugal Fork", "Alder Beacon", "1/1/35 onward")
  tab.type("For", "No end date")
  tab.click(cell("The Frugal Fork", "Lakeside Ledger"))
  expect tab.texts(css(".verdict strong")) == ["Blocked"]
  expect tab.texts(css(".lane"))
    == ["Alder Beacon Non-exclusive print", "Your offer Exclusive print"]
}

test "the timeline tells a clash from a deal in the way, and from one that doesn't matter" {
  tab = open_tab("/")
  for (feature, paper, counts) in [
    ("Captain Turnip", "Quarry Times", [2, 0, 0]),
    ("Overdue", "Alder Beacon", [0, 1, 1]),
    ("Pickle Street", "Cedar Post", [0, 2, 0]),
  ] {
    tab.click(cell(feature, paper))
    expect ["clash", "exclusive", "harmless"].map(tone => tab.count(css(".bar.{tone}"))) == counts
  }
}

test "a sold cell points out no other" {
  tab = open_tab("/")
  tab.click(cell("Pickle Street", "Elk Eagle"))
  expect tab.count(css(".deals li")) == 1 and tab.count(css(".related")) == 0
}

test "a deal that ends today is ending soon, and those past the sixth are counted" {
  tab = open_tab("/")
  for paper in ["Alder Beacon", "Lakeside Ledger", "Harbor Herald"] {
    sell(tab, "The Frugal Fork", paper, "1/1/27 to 3/1/27")
  }

  tab.click("Close panel")
  expect tab.texts(css(".ending li"))[0]
    == "The Frugal Fork at Alder Beacon Non-exclusive print, through Mar 1, 2027"
  expect tab.count(css(".ending li")) == 6 and tab.is_visible("And 1 more, under Contracts.")
}
