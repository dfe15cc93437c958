// Choosing a deal's counties in its form.
import csv
import test_tabs { BrowserTab, css, open_tab }
import ../driving {
  cell, click_each, is_marked, open_book, own_counties_in, row_texts, sample_with_moth_in,
  stored_book, the_sample, tick, ticked,
}

with test_tabs

const own = "Has its own counties"
const follows = "Follows the paper’s territory"
const edit_deal = css("[data-tip=Edit]")

fn offered(tab: BrowserTab) -> Text { tab.texts(css(".ticks label > span")).join(" ") }

fn marked(tab: BrowserTab) -> Text { tab.texts(css(".ticks .clashing > span")).join(" ") }

fn editing_turnip() -> BrowserTab {
  tab = open_tab("/")
  click_each(tab, [cell("Captain Turnip", "Capital Courier"), edit_deal])
  tab
}

test "leaving Pike out of one deal settles its clash, and changes no other deal" {
  tab = editing_turnip()
  expect tab.is_checked(follows) and offered(tab) == ""
  tab.click(own)
  expect ticked(tab) == "Grant Holt Iron Noble Otter Pike Union" and marked(tab) == "Pike"
  expect tab.count(css(".broken li")) == 1
  tick(tab, "Pike")
  expect tab.is_visible("Breaks no promise.") and marked(tab) == "Pike"
  click_each(tab, ["Save deal", "Close panel"])

  expect tab.texts(css(".clashes strong")) == ["Ask Aunt Vera"]
  for paper in ["Capital Courier", "Quarry Times"] {
    expect is_marked(tab, "Captain Turnip", paper, "shade-sold")
  }

  expect row_texts(tab, "Captain Turnip")[2] == "Exclusive Jul ’26–Dec ’27 6 counties"
  expect tab.texts(css(".heading.paper"))[2] == "Capital Courier 7 counties"
  expect row_texts(tab, "Small Change")[5] == "Opens Dec 1, 2027 4 of 5 clear"
  click_each(tab, ["Contracts", "Download CSV"])
  rows = csv.rows(tab.downloads()[0].text(), ',')[1..].map(row => "{row[0]}: {row[7]}")
  expect rows.size == 22
  expect rows.filter(row => not row.ends_with(": "))
    == ["Captain Turnip: Grant; Holt; Iron; Noble; Otter; Union"]
}

test "a deal can't be saved with no county, and can follow its paper again" {
  tab = editing_turnip()
  tab.click(own)
  tick(tab, "Pike")
  click_each(tab, ["Save deal", edit_deal])
  expect tab.is_checked(own) and ticked(tab) == "Grant Holt Iron Noble Otter Union"
  for county in ticked(tab).words() { tick(tab, county) }
  expect tab.is_visible("Tick at least one county.") and tab.is_disabled("Save deal")
  expect marked(tab) == "Pike"

  click_each(tab, [follows, "Save with a clash", "Close panel"])
  expect tab.is_visible("2 clashes to settle") and stored_book(tab) == the_sample()
  tab.click("Undo")
  expect tab.is_visible("1 clash to settle")
}

test "the marks follow the terms, and the ticks outlast a change of mind" {
  tab = open_tab("/")
  click_each(tab, [cell("Moth & Lantern", "Cedar Post"), "Add a deal", own])
  expect marked(tab) == "Boone Dunn"
  tab.click("Exclusive in its own counties")
  expect marked(tab) == "Boone"
  tab.click("Untick all")
  tick(tab, "Dunn")
  click_each(tab, [follows, own])
  expect ticked(tab) == "Dunn" and tab.is_visible("1 of 4 ticked")
  click_each(tab, ["Tick all", "Save with a clash"])
  expect own_counties_in(stored_book(tab)) == ["Moth & Lantern, Cedar Post: Boone Cedar Dunn Holt"]
}

test "the form offers a county that the deal has and its paper has dropped, and keeps it" {
  var book = sample_with_moth_in(["Holt", "Cedar"])
  book.save_paper(book.papers.keys()[3], "Cedar Post", ["Boone", "Dunn", "Holt", "Grant"])
  tab = open_book(book)
  click_each(tab, [cell("Moth & Lantern", "Cedar Post"), edit_deal])
  expect (offered(tab), ticked(tab)) == ("Boone Cedar Dunn Grant Holt", "Cedar Holt")
  for _ in 0..2 { tick(tab, "Holt") }
  tab.click("Save deal")
  expect tab.is_disabled("Undo")

  tab.click(edit_deal)
  tab.type("Last day", "2028-06-30")
  tab.click("Save deal")
  expect own_counties_in(stored_book(tab)) == ["Moth & Lantern, Cedar Post: Cedar Holt"]
  click_each(tab, ["Add a deal", own])
  expect offered(tab) == "Boone Dunn Grant Holt"
}
