// The map under Counties, where a county is renamed, removed or put on another tile.
import test_tabs { BrowserTab, css, open_tab }
import ../driving {
  click_each, county, county_field, rename_county, stored_book, the_sample, toggle,
}
import ../../rules/tiles { shoreline }

with test_tabs

fn on_map() -> BrowserTab {
  tab = open_tab("/")
  tab.click("Counties")
  tab
}

test "the map picks out the counties that two papers share" {
  tab = on_map()
  expect tab.texts(css(".tile.double > span"))
    == ["Boone", "Dunn", "Finch", "Grant", "Holt", "Knox", "Pike", "Sauk", "Union", "Vale"]
  tab.click(county("Pike"))
  expect tab.texts(css(".serving .link")) == ["Capital Courier", "Quarry Times"]
}

test "a county can be renamed, and another's name offers a merge" {
  tab = on_map()
  tab.click(county("Pike"))
  tab.type("County’s name", "holt county")
  expect tab.is_visible("The book has Holt, so this offers to merge the two.")
  tab.type("County’s name", "Perch County")
  tab.click("Rename")
  tab.click("Close panel")
  expect tab.texts(css(".clashes small"))[0] == "Print in Perch County, Jul 1, 2027 – Dec 31, 2027"
}

test "a county can be removed only once no paper serves it" {
  tab = on_map()
  tab.click(county("Cove"))
  expect not tab.is_visible("Remove from the map")
  tab.click(css(".serving .link"))
  toggle(tab, "Cove")
  tab.click("Save paper")
  tab.click(county("Cove"))
  tab.click("Remove from the map")
  expect tab.count(css(".whole-map .tile")) == 26
}

test "two counties swap places, and a move that's left half done is forgotten" {
  tab = on_map()
  (alder, york) = (tab.bounding_box(county("Alder")), tab.bounding_box(county("York")))
  click_each(tab, [
    "Rearrange", county("Pike"), "Rearrange", "Rearrange", county("Alder"), county("York"),
    "Rearrange",
  ])

  expect tab.bounding_box(county("Alder")).overlaps(york)
  expect tab.bounding_box(county("York")).overlaps(alder)
  expect tab.is_visible("2 clashes to settle")
}

test "a tab that has missed another's rename can't give a second county that name" {
  (tab, other) = (on_map(), open_tab("/", browser: "other"))
  rename_county(other, "Holt", "Perch")
  tab.click(county("Pike"))
  tab.type("County’s name", "perch")
  tab.store(:local, "book", other.stored(:local, "book"), is_heard: false)
  tab.click("Rename")
  expect tab.stored(:local, "book") == other.stored(:local, "book")
  expect tab.is_visible("The book has Perch, so this offers to merge the two.")
}

test "a county that three papers serve is told from one that two do" {
  tab = on_map()
  tab.click(county("Cove"))
  tab.click(css(".serving .link"))
  tab.type(county_field, "Sauk,")
  tab.click("Save with 2 new clashes")
  expect tab.texts(css(".tile.crowded > span")) == ["Sauk"]
}

test "a county can be put in an empty space, which changes no cell, and one Undo puts it back" {
  tab = open_tab("/")
  cells = tab.texts(css(".cell"))
  click_each(tab, ["Counties", "Rearrange"])
  (home, space) = (tab.bounding_box(county("Pike")), css(".spot:nth-child(28) .vacant"))
  click_each(tab, [county("Pike"), space])
  expect tab.is_visible("County moved.")

  var expected = the_sample().counties
  pike = the_sample().county_spelled("Pike") else panic("the sample has Pike")
  expected[pike].tile = shoreline(the_sample().tiles())[0]
  expect stored_book(tab).counties == expected and tab.bounding_box(county("Pike")) != home
  tab.click("Grid")
  expect tab.texts(css(".cell")) == cells
  tab.click("Undo")
  expect stored_book(tab) == the_sample() and tab.is_disabled("Undo")
}
