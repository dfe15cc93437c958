// The walk through the sample in README.md, which has to run as shown on any day.
import test_tabs { css, open_blank_tab, wait }
import time
import ../rules/helpers { day }
import ./driving { cell, click_each, own_counties_in, stored_book, ticked }

with test_tabs

test "the README's example runs as shown, at either end of a month or a year" {
  set_time_limit(120s)
  today = day(each("2027-03-01", "2027-12-31", "2028-01-31", "2028-02-29", "2049-12-15"))
  tab = open_blank_tab()
  wait(24h * time.days_between(day("2027-03-01"), today))
  tab.visit("/")
  expect tab.attribute("From", "min") == "{today}" and tab.is_visible("2 clashes to settle")

  place = cell("Moth & Lantern", "Cedar Post")
  expect tab.texts(place) == ["Blocked 2 of 4 clear"]
  tab.click(place)
  expect tab.texts(css(".obstacles .link")) == ["Alder Beacon", "Elk Eagle"]
  expect tab.has_text(css(".clear-counties"), "is clear in Cedar and Holt counties.")

  for key in "1y print exclusive".chars {
    tab.press(if key == ' ' { "space" } else { "{key}" })
  }

  expect tab.texts(css(".broken li")).map(text => "{text.cut(',').0}") == [
    "Clashes with Alder Beacon (exclusive print + online) Print in Boone County",
    "Clashes with Elk Eagle (non-exclusive print) Print in Dunn County",
  ]
  expect tab.is_visible("Save with a clash")

  tab.press("escape")
  tab.click("Sell it just there…")
  expect ticked(tab) == "Cedar Holt" and tab.is_visible("Breaks no promise.")
  click_each(tab, ["Save deal", "Close panel"])
  expect tab.has_text(place, "Exclusive") and tab.has_text(place, "2 counties")
  expect own_counties_in(stored_book(tab)) == ["Moth & Lantern, Cedar Post: Cedar Holt"]
  expect tab.is_visible("2 clashes to settle")

  tab.press("ctrl+z")
  expect tab.texts(place) == ["Blocked 2 of 4 clear"]
}
