// Typing a deal's terms into a cell.
import test_tabs { BrowserTab, css, open_tab }
import ../driving { cell, editing, own_counties_in, row_texts, stored_book, toggle, type_deal }

with test_tabs

const field = "New deal for The Frugal Fork, Cedar Post"

// Chooses a cell beside the Eagle's print exclusive, and presses each key in turn.
fn type_in_cell(keys: Str) -> BrowserTab {
  tab = open_tab("/")
  tab.click(cell("The Frugal Fork", "Cedar Post"))
  for key in keys.words() { tab.press(key) }
  tab
}

test "terms typed on a cell are read back, and saved with Enter" {
  tab = type_in_cell("2 y space w e b space e x c l")
  expect tab.value(field) == "2y web excl"
  expect tab.texts(css(".reading")) == ["Exclusive online, Apr 1, 2027 – Mar 31, 2029"]
  expect tab.is_visible("Breaks no promise.")
  tab.press("enter")
  expect row_texts(tab, "The Frugal Fork")[3] == "Exclusive Apr ’27–Mar ’29"
  expect tab.is_focused(cell("The Frugal Fork", "Cedar Post"))
}

test "a clash is shown while it's being typed" {
  tab = type_in_cell("1")
  tab.type(field, "1/1/29 onward both")
  expect tab.texts(css(".broken li"))
    == ["Clashes with Elk Eagle (exclusive print) Print in Dunn County, Jan 1, 2029 – Jan 31, 2029"]
  expect tab.is_enabled("Save with a clash")
}

test "Enter begins with the first clear term, and holding it down signs nothing" {
  tab = type_in_cell("")
  tab.key_down("enter")
  for _ in 0..3 { tab.key_repeat("enter") }
  tab.key_up("enter")
  expect tab.value(field) == "Exclusive print, Feb 1, 2029 – Jan 31, 2030"
  expect tab.is_disabled("Undo")
}

test "text that isn't understood is kept but not saved, until Escape drops it" {
  tab = type_in_cell("s o o n enter")
  expect tab.texts(css(".reading")) == ["“soon” isn’t a known word, a length or a whole date."]
  tab.point_at(css(".floating-backdrop"), 5.0, 5.0)
  tab.pointer_down()
  tab.pointer_up()
  expect tab.value(field) == "soon" and tab.is_focused(field)

  tab.press("escape")
  expect tab.count(css(".reading")) == 0 and tab.is_disabled("Undo")
  expect tab.is_focused(cell("The Frugal Fork", "Cedar Post")) and tab.is_visible("Add a deal")
}

fn type_gulls_at_the_eagle(terms: Str) -> BrowserTab {
  tab = open_tab("/")
  type_deal(tab, "The Lesser Gulls", "Elk Eagle", terms)
  tab
}

test "an exclusive that has run since 1998 blocks its neighbors" {
  tab = type_gulls_at_the_eagle("9/1/98 onward print exclusive")
  expect tab.texts(css(".reading")) == ["Exclusive print, Sep 1, 1998 onward"]
  tab.press("enter")
  row = row_texts(tab, "The Lesser Gulls")
  expect row[0] == "Available"
    and row[3..6] == ["Blocked 3 of 4 clear", "Exclusive Sep ’98 onward", "Blocked 4 of 5 clear"]
}

test "a deal from 2098 can't be mistaken for one from 1998" {
  tab = type_gulls_at_the_eagle("9/1/2098 onward print exclusive")
  tab.press("enter")
  expect row_texts(tab, "The Lesser Gulls")[3..5] == ["Available", "Exclusive Sep 2098 onward"]
}

test "typed terms take the offer's medium, and are checked against their own cell's deals" {
  tab = open_tab("/")
  tab.click("Online")
  type_deal(tab, "Overdue", "Cedar Post", "1 month")
  expect tab.texts(css(".reading")) == ["Non-exclusive online, Apr 1, 2027 – Apr 30, 2027"]
  expect tab.texts(css(".broken li > span")) == ["Clashes with Cedar Post (exclusive online)"]
}

test "no deal is begun while the grid is previewing an unsaved territory" {
  tab = editing("Cedar Post")
  toggle(tab, "Dunn")
  tab.press_in(cell("The Frugal Fork", "Cedar Post"), "1")
  tab.click("Keep editing")
  expect tab.count(css(".reading")) == 0 and tab.is_visible("Revert")
}

const gulls_at_post = "New deal for The Lesser Gulls, Cedar Post"

fn type_gulls_at_the_post(terms: Str) -> BrowserTab {
  tab = open_tab("/")
  type_deal(tab, "The Lesser Gulls", "Cedar Post", terms)
  tab
}

test "terms that end with some counties hold back only the neighbors there" {
  for (ending, counties, courier) in [
    ("except Boone Co., dunn", "Cedar Holt", "Opens Apr 1, 2028 6 of 7 clear"),
    ("only in Cedar", "Cedar", "Available"),
  ] {
    tab = type_gulls_at_the_post("4/1/27 1y print exclusive {ending}")
    expect tab.has_text(css(".reading"), "Only in {counties.replace(" ", " and ")}")
    tab.press("enter")
    expect own_counties_in(stored_book(tab)) == ["The Lesser Gulls, Cedar Post: {counties}"]
    row = row_texts(tab, "The Lesser Gulls")
    expect row[0] == "Available" and row[2] == courier and row[4] == "Available"
    tab.click("Undo")
    tab.close()
  }

  tab = type_gulls_at_the_post("4/1/27 1y print only")
  tab.press("enter")
  expect stored_book(tab).deals.size == 23 and own_counties_in(stored_book(tab)).is_empty()
}

test "an ending that's refused saves nothing" {
  tab = type_gulls_at_the_post("")
  for (ending, why) in [
    ("except Pike", "Cedar Post doesn’t serve “Pike”."),
    ("only in Ceder", "Cedar Post doesn’t serve “Ceder”."),
    ("except", "“except” needs a list of counties after it."),
    ("except Boone, exclusive", "Cedar Post doesn’t serve “exclusive”."),
    ("except Boone, Cedar, Dunn, Holt", "That leaves none of this paper’s counties."),
  ] {
    tab.type(gulls_at_post, "4/1/27 1y print exclusive {ending}")
    tab.press("enter")
    expect tab.texts(css(".reading")) == [why] and tab.stored(:local, "book") is none
  }
}

test "a column of counties can be pasted, and the warning goes by them" {
  tab = type_in_cell("1")
  tab.type(field, "1y print except ")
  tab.paste(field, "Boone\r\nCedar\r\n")
  expect tab.value(field) == "1y print except Boone, Cedar" and tab.is_enabled("Save with a clash")
  tab.paste(field, "\nDunn")
  expect tab.texts(css(".only-in")) == ["Only in Holt County"] and tab.is_enabled("Save deal")
}

test "a double click begins with the first clear term, and F2 on a blocked cell with the offer" {
  tab = open_tab("/")
  tab.double_click(cell("Pickle Street", "Cedar Post"))
  expect tab.value("New deal for Pickle Street, Cedar Post")
    == "Exclusive print, Jan 1, 2029 – Dec 31, 2029"
  tab.press("escape")

  expect row_texts(tab, "Moth & Lantern")[3] == "Blocked 2 of 4 clear"
  tab.press_in(cell("Moth & Lantern", "Cedar Post"), "f2")
  expect tab.value("New deal for Moth & Lantern, Cedar Post")
    == "Exclusive print, Apr 1, 2027 – Mar 31, 2028"
  expect tab.texts(css(".broken li")) == [
    "Clashes with Alder Beacon (exclusive print + online) Print in Boone County, Apr 1, 2027 – Mar 31, 2028",
    "Clashes with Elk Eagle (non-exclusive print) Print in Dunn County, Apr 1, 2027 – Nov 30, 2027",
  ]
  expect tab.is_enabled("Save with a clash")
}
