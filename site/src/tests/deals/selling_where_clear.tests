// Selling in just the counties that are clear.
import test_tabs { BrowserTab, css, open_tab }
import ../driving {
  cell, click_each, is_marked, own_counties_in, row_texts, stored_book, tick, ticked,
}

with test_tabs

const moth = "Moth & Lantern"
const sell = "Sell it just there…"

// The counties that the panel names as clear.
fn clear(tab: BrowserTab) -> Text {
  tab.texts(css(".clear-counties span")).join("").cut_text("is clear in ").1 else ""
}

test "each of the sample's 28 cells that wait or are blocked is clear in half its counties or more" {
  tab = open_tab("/")
  counts = tab.texts(css(".clear-count"))
    .map(text => text.words().list().filter_map(word => word.to_int()))
  expect counts.size == 28 and counts.all(it => it[1] <= 2 * it[0] and it[0] < it[1])
}

test "the clear counties follow the offer, down to the day" {
  tab = open_tab("/")
  expect row_texts(tab, moth)[3] == "Blocked 2 of 4 clear"
  expect is_marked(tab, moth, "Cedar Post", "shade-blocked")
  tab.click(cell(moth, "Cedar Post"))
  expect clear(tab) == "Cedar and Holt counties."
  tab.click("Exclusive offer")
  expect clear(tab) == "Cedar, Dunn, and Holt counties."
  tab.click("Exclusive offer")
  tab.type("From", "2027-12-01")
  expect clear(tab) == "Cedar, Dunn, and Holt counties."
  expect row_texts(tab, moth)[3] == "Blocked 3 of 4 clear"
  tab.type("From", "2027-11-30")
  expect clear(tab) == "Cedar and Holt counties."
}

test "the panel's form sells the offer in the clear counties, and adds no clash" {
  tab = open_tab("/")
  tab.click(cell(moth, "Capital Courier"))
  expect clear(tab) == "Holt, Iron, Noble, Otter, and Union counties."
  click_each(tab, [cell(moth, "Cedar Post"), sell])
  expect ticked(tab) == "Cedar Holt"
  tab.click("Save deal")
  expect tab.texts(css(".deals li"))
    == ["Exclusive print Apr 1, 2027 – Mar 31, 2028 Only in Cedar and Holt counties"]
  expect not tab.is_visible(sell)

  tab.click(cell(moth, "Capital Courier"))
  expect clear(tab) == "Iron, Noble, Otter, and Union counties."
  expect row_texts(tab, moth)[2] == "Blocked 4 of 7 clear"
  tab.click("Close panel")
  expect tab.is_visible("2 clashes to settle")
}

test "a cell that waits is sold where it's clear from the offer's start, and a sold one again" {
  tab = open_tab("/")
  click_each(tab, [cell("Pickle Street", "Cedar Post"), sell])
  expect tab.value("First day") == "2027-04-01" and ticked(tab) == "Boone Cedar"
  tick(tab, "Cedar")
  click_each(tab, ["Save deal", sell, "Save deal"])

  expect own_counties_in(stored_book(tab))
    == ["Pickle Street, Cedar Post: Boone", "Pickle Street, Cedar Post: Cedar"]
}

test "a county that another tab sells meanwhile is marked in the form, and warned of" {
  (tab, other) = (open_tab("/"), open_tab("/"))
  click_each(tab, [cell(moth, "Cedar Post"), sell])
  click_each(other, [cell(moth, "Capital Courier"), sell, "Save deal"])
  expect ticked(tab) == "Cedar Holt" and tab.is_visible("Save with a clash")
  expect tab.texts(css(".ticks .clashing > span")) == ["Boone", "Dunn", "Holt"]
}
