// Editing a paper's name and territory, and the preview of what that would do.
import test_tabs { css, open_tab }
import ../driving {
  begin_paper, cell, chips, county_field, editing, is_marked, legend, row_texts, tile, toggle,
}

with test_tabs

test "adding a county lists the promises that it would break, before anything is saved" {
  tab = editing("Elk Eagle")
  toggle(tab, "Boone")
  expect tab.texts(css(".started li")) == [
    "Moth & Lantern Alder Beacon and Elk Eagle Print in Boone County, Dec 1, 2026 – Nov 30, 2027",
  ]
  expect tab.texts(css(".moving-deals p")) == ["Each would also cover Boone County."]
  expect tab.texts(css(".moving-deals strong"))
    == ["Moth & Lantern", "Pickle Street", "The Frugal Fork"]
  expect row_texts(tab, "Moth & Lantern")[0].starts_with("Clash")
  expect is_marked(tab, "Moth & Lantern", "Alder Beacon", "related")
    and tab.count(css(".related")) == 2
  expect open_tab("/").is_visible("2 clashes to settle")

  tab.click("Save with 1 new clash")
  expect tab.is_visible("3 clashes to settle")
  tab.click("Undo")
  expect tab.is_visible("2 clashes to settle")
}

test "a clash widens with a shared county, and is settled when the last one goes" {
  tab = editing("Quarry Times")
  toggle(tab, "Otter")
  expect tab.texts(css(".tile.contested")) == ["Otter", "Pike"]
  pair = "Captain Turnip Capital Courier and Quarry Times"
  expect tab.texts(css(".shifted li"))
    == ["{pair} Print in Otter and Pike counties, Jul 1, 2027 – Dec 31, 2027"]
  toggle(tab, "Otter")
  expect tab.count(css(".panel-footer")) == 0

  toggle(tab, "Pike")
  expect tab.texts(css(".ended li")) == ["{pair} Print in Pike County, Jul 1, 2027 – Dec 31, 2027"]
  expect tab.texts(css(".moving-deals p")) == ["Each would no longer cover Pike County."]
  tab.click("Save paper")
  expect tab.is_visible("1 clash to settle")
}

test "an unsaved territory isn't lost to a click elsewhere" {
  tab = editing("Quarry Times")
  toggle(tab, "Pike")
  tab.click(cell("Overdue", "Cedar Post"))
  tab.click("Keep editing")
  expect tab.texts(css(".tile.dropped")) == ["Pike"]
  tab.click("Close panel")
  tab.click("Discard")
  expect tab.is_visible("2 clashes to settle")
  expect row_texts(tab, "Captain Turnip")[5].starts_with("Clash")
}

test "Undo leaves the book alone while a territory is unsaved" {
  tab = editing("Quarry Times")
  toggle(tab, "Pike")
  tab.click("Save paper")
  tab.click("Edit Elk Eagle")
  toggle(tab, "Iron")
  tab.press("ctrl+z")
  expect tab.is_disabled("Undo")
  tab.click("Revert")
  tab.click("Close panel")
  expect tab.is_visible("1 clash to settle") and tab.is_enabled("Undo")
}

test "a new paper needs its own name and a county, and a respelled county is the same one" {
  tab = open_tab("/")
  begin_paper(tab, "elk eagle")
  expect tab.is_visible("Another paper has that name.")
  tab.type("Paper’s name", "Zephyr Sun")
  expect tab.is_visible("Choose at least one county.") and tab.is_disabled("Save paper")
  tab.type(county_field, "alder county, ALDER, Zephyr,")
  expect tab.texts(css(".tile.added")) == ["Alder", "Zephyr"]
  expect tab.texts(css(".new-counties")) == ["New to the map, so check the spelling: Zephyr"]
  expect legend(tab) == "Available 24, Opens later 19, Blocked 9, Sold 16, Clash 4"
  tab.click("Save paper")
  expect row_texts(tab, "Moth & Lantern")[8] == "Blocked 1 of 2 clear"
}

test "deleting a paper takes its deals, and ends another tab's edit of it" {
  (tab, other) = (editing("Quarry Times"), editing("Quarry Times"))
  toggle(other, "Wayne")
  tab.click("Delete this paper")
  expect tab.is_visible("This also deletes its 3 deals.")
  tab.click("Delete paper")
  expect tab.is_visible("1 clash to settle") and other.is_visible("1 clash to settle")
  expect row_texts(other, "Overdue").size == 7
}

test "a county is entered by Enter, a suggestion or leaving the field, and dropped by its ×" {
  tab = editing("Elk Eagle")
  tab.type(county_field, "uni")
  for key in ["down", "enter"] { tab.press(key) }
  tab.paste(county_field, "Zep")
  tab.paste(county_field, "hyr")
  expect tab.value(county_field) == "Zephyr"
  tab.focus("Paper’s name")
  tab.click("Remove: Elk")
  expect chips(tab) == ["Dunn", "Jasper", "Knox", "Union", "Zephyr"]
  expect tab.value(county_field) == "" and tab.is_focused(county_field)
}

test "a county goes back in the field to be corrected, and is served until that's entered" {
  tab = editing("Elk Eagle")
  tab.focus(county_field)
  tab.key_down("backspace")
  expect tab.value(county_field) == "Knox" and chips(tab) == ["Dunn", "Elk", "Jasper"]
  expect not tab.is_visible("Save paper")
  tab.key_up("backspace")
  tab.press("escape")
  expect tab.value(county_field) == "" and chips(tab) == ["Dunn", "Elk", "Jasper", "Knox"]

  tab.press("backspace")
  for key in ["v", "i", "l", "l", "e", "enter"] { tab.press(key) }
  expect chips(tab) == ["Dunn", "Elk", "Jasper", "Knoxville"]
  tab.click(css(".county-field button", text: "Dunn"))
  tab.type(county_field, "")
  tab.focus("Paper’s name")
  expect chips(tab) == ["Elk", "Jasper", "Knoxville"] and tab.is_visible("Save paper")
}

test "the arrows move among a paper's counties, and Delete drops one" {
  tab = editing("Elk Eagle")
  tab.focus(county_field)
  for key in ["left", "left", "left", "right"] { tab.press(key) }
  expect tab.is_focused("Remove: Jasper")
  tab.press("delete")
  expect chips(tab) == ["Dunn", "Elk", "Knox"] and tab.is_focused(county_field)
  for key in ["left", "right"] { tab.press(key) }
  expect tab.is_focused(county_field)
}

test "a click on the map lands, although leaving the field adds a county that moves the map" {
  tab = editing("Capital Courier")
  tab.type(county_field, "Zephyr")
  tab.press("escape")
  before = tab.bounding_box(tile("Wayne"))
  toggle(tab, "Wayne")
  expect chips(tab)[7..] == ["Zephyr", "Wayne"]
  expect tab.bounding_box(tile("Wayne")) != before
}

test "Redo leaves the book alone too while a territory is unsaved" {
  tab = editing("Quarry Times")
  toggle(tab, "Pike")
  tab.click("Save paper")
  tab.click("Undo")
  tab.click("Edit Elk Eagle")
  toggle(tab, "Iron")
  tab.press("ctrl+shift+z")
  expect tab.is_disabled("Redo")
  tab.click("Revert")
  tab.click("Close panel")
  expect tab.is_visible("2 clashes to settle") and tab.is_enabled("Redo")
}

test "an empty cell and its heading preview the unsaved territory" {
  tab = editing("Elk Eagle")
  expect row_texts(tab, "Captain Turnip")[4] == "Opens Jul 1, 2028 3 of 4 clear"
  toggle(tab, "Knox")
  expect row_texts(tab, "Captain Turnip")[4] == "Available"
  expect tab.texts(css(".heading.paper"))[4] == "Elk Eagle 3 counties"
  expect tab.is_visible("Starts no new clash.")
}

test "swapping one county for another lists what each of them does" {
  tab = editing("Elk Eagle")
  for county in ["Knox", "Boone"] { toggle(tab, county) }
  expect tab.texts(css(".started strong")) == ["Moth & Lantern"]
  expect not tab.is_visible("Starts no new clash.")
  expect tab.texts(css(".moving-deals p"))
    == ["Each would also cover Boone County.", "Each would no longer cover Knox County."]
}

test "a paper's name can't be just spaces" {
  tab = editing("Elk Eagle")
  tab.type("Paper’s name", "  ")
  expect tab.is_visible("Give the paper a name.") and tab.is_disabled("Save paper")
}

test "a suggestion replaces the county that's being corrected, and a paste what's selected" {
  tab = editing("Elk Eagle")
  tab.click(css(".county-field button", text: "Knox"))
  tab.type(county_field, "uni")
  for key in ["down", "enter"] { tab.press(key) }
  tab.type(county_field, "Knox")
  tab.press("ctrl+a")
  tab.paste(county_field, "Zephyr,")
  expect chips(tab) == ["Dunn", "Elk", "Jasper", "Union", "Zephyr"]
}

test "a county that's pasted with a character that can't be seen is still that county" {
  tab = editing("Elk Eagle")
  tab.paste(county_field, "Boone\u{200b}, Iron\u{202f}County")
  expect chips(tab)[4..] == ["Boone", "Iron"]
  expect tab.is_visible("Save with 1 new clash")
}

test "a previewed clash gives the paper's name as it's typed" {
  tab = editing("Elk Eagle")
  tab.type(county_field, "Boone,")
  tab.type("Paper’s name", "Owl")
  expect tab.texts(css(".started .link")) == ["Alder Beacon", "Owl"]
}
