// The list of every deal, its search and its spreadsheet.
import csv
import test_tabs { css, open_tab, wait }
import ../driving { sell }

with test_tabs

test "every deal is listed, with the soonest to end first and the open-ended last" {
  tab = open_tab("/")
  tab.click("Contracts")
  rows = tab.texts(css(".contracts tbody tr"))
  expect rows.size == 22
  expect rows[0]
    == "The Lesser Gulls Lakeside Ledger Exclusive Print Apr 1, 2026 Mar 31, 2027 Running"
  expect rows[18..].all(row => row.contains("No end date"))
  expect ["Clash", "Running", "Upcoming"].map(it => tab.count(css(".contracts .badge", text: it)))
    == [4, 17, 1]
  tab.click("Open Captain Turnip, Quarry Times")
  expect tab.count(css(".rival")) == 1
}

test "a deal is running on its first day and its last, and has ended the day after" {
  tab = open_tab("/")
  for (paper, typed) in [
    ("Alder Beacon", "2/1/27 to 2/28/27"), ("Harbor Herald", "3/1/27 to 3/1/27"),
  ] {
    sell(tab, "The Frugal Fork", paper, typed)
  }

  tab.click("Contracts")
  expect tab.texts(css(".contracts .badge"))[..2] == ["Ended", "Running"]
}

test "the spreadsheet has the rows that the search found" {
  tab = open_tab("/")
  tab.click("Contracts")
  tab.type("Search", "stargazer")
  wait(1s)
  tab.click("Download CSV")
  expect csv.rows(tab.downloads()[0].text(), ',')[1..].map(row => row.join(",")) == [
    "Stargazer,Cedar Post,Exclusive,Print + online,2026-08-01,2027-07-31,Running,",
    "Stargazer,Union Dispatch,Non-exclusive,Print + online,2025-03-01,,Running,",
  ]
}

test "a search for a county finds the deals that have it as their own, and none that follow a paper" {
  tab = open_tab("/")
  sell(tab, "Overdue", "Quarry Times", "1y print only in Pike")
  tab.click("Contracts")
  tab.type("Search", "Pike")
  wait(1s)
  expect tab.texts(css(".contracts tbody tr"))
    == ["Overdue Quarry Times Non-exclusive Print Apr 1, 2027 Mar 31, 2028 Upcoming Pike"]
}
