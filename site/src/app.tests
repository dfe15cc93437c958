// The page as it opens, and the offer that shades its grid. Its other tests are in tests/.
import test_tabs { css, open_blank_tab, open_tab, wait }
import ./tests/driving { cell, legend, row_texts }

with test_tabs

test "the grid opens on a sample, shaded for an exclusive year in print from next month" {
  tab = open_tab("/")
  expect tab.texts(css(".term")) == ["Apr 1, 2027 – Mar 31, 2028"]
  expect legend(tab) == "Available 24, Opens later 19, Blocked 9, Sold 16, Clash 4"

  // The Post and the Times are free from September, but the Eagle's year cuts their term short.
  expect row_texts(tab, "Pickle Street") == [
    "Opens Sep 1, 2027 3 of 4 clear", "Available", "Exclusive Sep ’26–Aug ’27",
    "Opens Jan 1, 2029 2 of 4 clear", "Exclusive Jan ’28–Dec ’28", "Opens Jan 1, 2029 3 of 5 clear",
    "Opens Sep 1, 2027 4 of 5 clear", "Available",
  ]
}

test "a cell shows its deal's media as icons, and spells them out for a screen reader" {
  tab = open_tab("/")
  for (feature, expected) in [("Overdue", (0, 1)), ("Stargazer", (1, 1))] {
    within = ".cell[aria-label^='{feature}, Cedar Post']"
    expect (
      tab.count(css("{within} [data-medium=print]")),
      tab.count(css("{within} [data-medium=online]")),
    ) == expected
  }

  expect tab.name_of(cell("Overdue", "Cedar Post"))
    == "Overdue, Cedar Post: Sold. Exclusive online, Oct 1, 2026 – Sep 30, 2027"
}

test "a shorter term fits a gap, and an open-ended one doesn't" {
  tab = open_tab("/")
  tab.type("For", "3 months")
  expect row_texts(tab, "Pickle Street")[3] == "Opens Sep 1, 2027 3 of 4 clear"
  tab.type("For", "No end date")
  expect row_texts(tab, "Pickle Street")[3] == "Opens Jan 1, 2029 2 of 4 clear"
  expect tab.texts(css(".term")) == ["Apr 1, 2027 onward"]
}

test "the shades follow the offer's medium and exclusivity" {
  tab = open_tab("/")
  expect row_texts(tab, "Overdue")[6] == "Blocked 3 of 5 clear"
  tab.click("Exclusive offer")

  // The Herald's open-ended deal isn't exclusive, which leaves just the Ledger's in the way.
  expect row_texts(tab, "Overdue")[6] == "Opens Jun 1, 2027 4 of 5 clear"
  expect row_texts(tab, "Overdue")[4] == "Available"
  tab.click("Online")
  expect row_texts(tab, "Overdue")[4] == "Opens Oct 1, 2027 3 of 4 clear"
}

test "a sold cell says so if the offer's medium is still for sale there" {
  tab = open_tab("/")
  expect row_texts(tab, "Overdue")[3] == "Exclusive Oct ’26–Sep ’27 Print available"
  expect tab.count(css(".extra")) == 1

  // The Ledger has it in print, and none of its neighbors has it online.
  tab.click("Online")
  expect row_texts(tab, "Overdue")[1] == "Exclusive Jun ’26–May ’27 Online available"
  expect row_texts(tab, "Overdue")[3] == "Exclusive Oct ’26–Sep ’27"
}

test "an offer never starts in the past, even if the page is left open" {
  tab = open_tab("/")
  tab.type("From", "2020-01-01")
  expect tab.texts(css(".term")) == ["Today is the earliest start: Mar 1, 2027 – Feb 29, 2028"]
  expect row_texts(tab, "The Lesser Gulls")[..2]
    == ["Opens Apr 1, 2027 3 of 4 clear", "Exclusive Apr ’26–Mar ’27"]
  wait(16h)
  expect tab.texts(css(".term")) == ["Today is the earliest start: Mar 2, 2027 – Mar 1, 2028"]
}

test "today is the day where the person is, and not the day in Greenwich" {
  tab = open_blank_tab()
  tab.set_time_zone("Pacific/Honolulu")
  tab.visit("/")
  tab.type("From", "2020-01-01")
  expect tab.texts(css(".term")) == ["Today is the earliest start: Feb 28, 2027 – Feb 27, 2028"]
}

test "the search narrows the rows by name or kind" {
  tab = open_tab("/")
  tab.type("Find a feature", "column st")
  wait(1s)
  expect tab.texts(css("tbody .heading strong")) == ["Stargazer"]
}

test "every section and panel fits a phone" {
  tab = open_tab("/")
  tab.resize(390, 800)
  for target in [
    "Try a bundle", "Close panel", "Edit Alder Beacon", "Close panel", "Contracts", "Counties",
  ] {
    tab.click(target)
    expect not tab.overflows_horizontally(css("html"))
      and not tab.overflows_horizontally(css(".panel"))
  }
}

test "clicking and typing at random never breaks the page" {
  set_time_limit(120s)
  tab = open_tab("/")
  tab.run_random_steps(120)
}
