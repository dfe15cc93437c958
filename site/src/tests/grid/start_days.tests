// Starting an offer on a Monday, or on the 1st. Today is Monday, March 1, 2027.
import test_tabs { BrowserTab, css, open_tab, role, wait }
import ../driving {
  cell, click_each, open_book, sell, sign_in, stored_book, the_sample, ticked, type_deal,
}
import ../../rules/helpers { exclusive, shared }

with test_tabs

fn starting_on(kind: Str) -> BrowserTab {
  tab = open_tab("/")
  tab.type("Starts on", kind)
  tab
}

fn term(tab: BrowserTab) -> Text { tab.texts(css(".term")).join("") }

fn says(tab: BrowserTab, feature: Str, paper: Str) -> Text {
  tab.texts(cell(feature, paper)).join("")
}

fn form_dates(tab: BrowserTab) -> Text { "{tab.value("First day")} {tab.value("Last day")}" }

test "Monday moves the offer and the openings, and leaves From and the book alone" {
  tab = open_tab("/")
  (grid, clashes) = (tab.texts(css(".cell")), tab.texts(css(".clashes li")))
  saved = tab.stored(:local, "book")
  expect tab.value("Starts on") == "any_day"
  tab.type("Starts on", "Monday")
  expect tab.value("From") == "2027-04-01" and term(tab) == "Apr 5, 2027 – Apr 4, 2028"
  expect says(tab, "Overdue", "Alder Beacon") == "Opens Jun 7, 2027 3 of 4 clear"
  expect says(tab, "Captain Turnip", "Cedar Post") == "Opens Jan 3, 2028 3 of 4 clear"
  expect says(tab, "The Lesser Gulls", "Union Dispatch") == "Opens Nov 1, 2027 4 of 5 clear"
  expect tab.is_visible("2 clashes to settle") and tab.texts(css(".clashes li")) == clashes
  expect tab.is_disabled("Undo") and tab.stored(:local, "book") == saved
  tab.type("Starts on", "Any day")
  expect tab.texts(css(".cell")) == grid and term(tab) == "Apr 1, 2027 – Mar 31, 2028"
}

test "the offer starts on From if that's a Monday, and the cells go by the day that it starts" {
  tab = starting_on("Monday")
  tab.type("From", "2027-05-31")
  expect term(tab) == "May 31, 2027 – May 30, 2028"
  expect says(tab, "Overdue", "Alder Beacon") == "Opens Jun 7, 2027 3 of 4 clear"
  tab.type("From", "2027-06-01")
  expect term(tab) == "Jun 7, 2027 – Jun 6, 2028"
  expect says(tab, "Overdue", "Alder Beacon") == "Available"
  tab.type("From", "2027-07-31")
  expect says(tab, "Stargazer", "Cedar Post") == "Available"
  tab.type("Starts on", "Any day")
  expect says(tab, "Stargazer", "Cedar Post") == "Exclusive Aug ’26–Jul ’27"
}

test "an offer from the past starts today, and waits a week once today is Tuesday" {
  tab = starting_on("Monday")
  tab.type("From", each("2027-02-01", ""))
  expect term(tab) == "Today is the earliest start: Mar 1, 2027 – Feb 29, 2028"
  wait(16h)
  expect term(tab) == "Counting from today: Mar 8, 2027 – Mar 7, 2028"
  tab.type("From", "2027-03-02")
  expect term(tab) == "Mar 8, 2027 – Mar 7, 2028"
}

test "the 1st of a month is From itself, or next month's" {
  tab = starting_on("1st of a month")
  expect term(tab) == "Apr 1, 2027 – Mar 31, 2028"
  tab.type("From", "2027-04-02")
  expect term(tab) == "May 1, 2027 – Apr 30, 2028"
  tab.type("From", "2027-12-02")
  expect term(tab) == "Jan 1, 2028 – Dec 31, 2028" and tab.value("From") == "2027-12-02"
}

test "an opening in the middle of a month moves no later than it has to" {
  tab = open_tab("/")
  sell(tab, "The Frugal Fork", "Alder Beacon", "1/15/27 1y print exclusive")
  for (kind, opening) in [
    ("Any day", "Jan 15, 2028"), ("Monday", "Jan 17, 2028"), ("1st of a month", "Feb 1, 2028"),
  ] {
    tab.type("Starts on", kind)
    expect says(tab, "The Frugal Fork", "Lakeside Ledger") == "Opens {opening} 3 of 4 clear"
  }
}

test "Enter, the form and the timeline all begin on a Monday" {
  tab = starting_on("Monday")
  opening = "Exclusive print, Jun 7, 2027 – Jun 6, 2028"
  tab.press_in(cell("Overdue", "Alder Beacon"), "enter")
  expect tab.value("New deal for Overdue, Alder Beacon") == opening
  tab.press("escape")
  expect tab.name_of(css(".bar.offer")) == "Exclusive print, Apr 5, 2027 – Apr 4, 2028"
  expect tab.name_of(css(".bar.opening")) == opening
  tab.click("Add a deal")
  expect form_dates(tab) == "2027-06-07 2028-06-06"
  click_each(tab, ["Cancel", cell("Moth & Lantern", "Cedar Post"), "Sell it just there…"])

  expect form_dates(tab) == "2027-04-05 2028-04-04" and ticked(tab) == "Cedar Holt"
}

test "typed terms with no start take the offer's, and a date that's given stays as it is" {
  tab = starting_on("Monday")
  type_deal(tab, "The Lesser Gulls", "Cedar Post", "1y print")
  expect tab.texts(css(".reading")) == ["Non-exclusive print, Apr 5, 2027 – Apr 4, 2028"]
  tab.type("New deal for The Lesser Gulls, Cedar Post", "6/2/27 1y print")
  tab.press("enter")
  expect stored_book(tab).deals.values().last()?.terms == shared("2027-06-02", "2028-06-01")

  click_each(tab, [cell("Overdue", "Alder Beacon"), "Add a deal"])
  tab.type("First day", "2027-06-03")
  tab.click("Save deal")
  expect stored_book(tab).deals.values().last()?.terms == exclusive("2027-06-03", "2028-06-06")
}

test "a bundle opens on a Monday, and is signed from it" {
  tab = starting_on("Monday")
  click_each(tab, ["Try a bundle", role(:checkbox, "Overdue"), role(:checkbox, "Pickle Street")])

  expect tab.texts(css(".verdict strong")) == ["Opens Sep 6, 2027"]
  tab.click("Sign 2 deals from Sep 6, 2027")
  added = stored_book(tab).deals.map((_, deal) => deal.terms)[the_sample().deals.size..]
  expect added == List.filled(2, exclusive("2027-09-06", "2028-09-05"))
}

test "a cell or a bundle that's blocked only on Mondays says so" {
  var book = the_sample()
  sign_in(edit book, "Overdue", "Capital Courier", exclusive("2028-06-01", ""), [])
  tab = open_book(book)
  tab.click(cell("Overdue", "Alder Beacon"))
  expect tab.texts(css(".verdict strong")) == ["Opens Jun 1, 2027"]
  tab.type("Starts on", "Monday")
  expect tab.texts(css(".verdict"))
    == ["Blocked No Monday leaves the whole term clear, since a deal in its way never ends."]
  tab.click("Try a bundle")
  expect tab.texts(css(".verdict span")) == ["No Monday is clear for the whole bundle."]
}

test "the choice isn't saved with the book" {
  tab = starting_on("Monday")
  sell(tab, "The Lesser Gulls", "Cedar Post", "1y print")
  tab.click("Undo")
  expect tab.value("Starts on") == "monday"
  tab.reload()
  expect tab.value("Starts on") == "any_day"
}

test "the choice fits a phone" {
  tab = starting_on("1st of a month")
  width = each(320, 390)
  tab.resize(width, 800)
  box = tab.bounding_box("Starts on")
  expect box.x >= 0.0 and box.x + box.width <= F64(width)
  expect not tab.overflows_horizontally(css(".offer"))
}
