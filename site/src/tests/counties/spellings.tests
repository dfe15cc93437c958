// One county, however it's spelled.
import test_tabs { css, open_tab }
import ../driving {
  add_feature, add_paper, begin_paper, cell, chips, county_field, row_texts, sell,
}

with test_tabs

test "an exclusive in DeKalb holds up a paper in De Kalb, unless that's in another state" {
  tab = open_tab("/")
  add_paper(tab, "Sycamore Sun", "DeKalb, IL")
  sell(tab, "Overdue", "Sycamore Sun", "4/1/27 1y print exclusive")

  begin_paper(tab, "Genoa Globe")
  tab.paste(county_field, "De Kalb County, IL")
  expect chips(tab) == ["DeKalb IL"] and tab.count(css(".new-counties")) == 0
  tab.click("Save paper")

  begin_paper(tab, "Auburn Star")
  tab.paste(county_field, "De Kalb, IN")
  expect tab.texts(css(".new-counties"))
    == ["New to the map, so check the spelling: De Kalb IN. The book already has DeKalb IL."]
  tab.click("Save paper")
  expect row_texts(tab, "Overdue")[9..] == ["Opens Apr 1, 2028", "Available"]
}

test "two spellings of a county give a paper the first, and two counties give it both" {
  tab = open_tab("/")
  tab.click("start your own")
  tab.click("Add a paper")
  for (pasted, meant) in [
    ("St. Clair; Saint Clair", "St. Clair"),
    ("Ste. Genevieve; sainte genevieve", "Ste. Genevieve"),
    ("Miami-Dade; Miami Dade", "Miami-Dade"),
    ("Doña Ana; Dona Ana", "Doña Ana"),
    ("Clair; St. Clair", "Clair; St. Clair"),
    ("Martin; Mart, IN", "Martin; Mart IN"),
    ("Baltimore; Baltimore City", "Baltimore; Baltimore City"),
  ] {
    tab.paste(county_field, pasted)
    expect chips(tab).join("; ") == meant
    tab.click("Revert")
  }
}

test "papers and features whose names differ in a space, an accent or a Saint are still two" {
  tab = open_tab("/")
  for name in ["Elk-Eagle", "ElkEagle", "Élk Eagle", "St. Paul", "Saint Paul"] {
    add_paper(tab, name, "Elk,")
  }

  expect tab.count(css(".heading.paper")) == 13
  add_feature(tab, "Over-due")
  expect row_texts(tab, "Over-due").size == 13
}

test "a paper in Boone Co. serves the book's Boone, where the Beacon's exclusive blocks it" {
  tab = open_tab("/")
  begin_paper(tab, "Boone Bugle")
  tab.paste(county_field, "Boone Co.; Cedar Co.")
  expect chips(tab) == ["Boone", "Cedar"] and tab.count(css(".new-counties")) == 0
  tab.click("Save paper")
  expect row_texts(tab, "Moth & Lantern")[8] == "Blocked 1 of 2 clear"
}

test "Co. is still Colorado after a comma or County, whether it's pasted or typed" {
  tab = open_tab("/")
  tab.click("Add a paper")
  list = "Cook Co., IL; Denver, Co.; Adams CO; Weld County CO."
  tab.paste(county_field, list)
  expect chips(tab) == ["Cook IL", "Denver CO", "Adams CO", "Weld CO"]
  tab.click("Revert")

  tab.focus(county_field)
  for key in list.chars {
    tab.press(if key == ' ' { "space" } else { "{key}" })
  }

  tab.press("enter")
  expect chips(tab) == ["Cook IL", "Denver CO", "Adams CO", "Weld CO"]
}

test "a list that's written as a sentence is cut only at its commas" {
  tab = open_tab("/")
  begin_paper(tab, "Probe")
  tab.paste(county_field, "Elk, Amity, and Pike counties")
  expect chips(tab) == ["Elk", "Amity", "and Pike counties"]
  expect tab.texts(css(".new-counties"))
    == ["New to the map, so check the spelling: and Pike counties"]
  tab.click("Save paper")
  expect tab.texts(cell("Captain Turnip", "Probe")) == ["Available"]
}

test "a spreadsheet with its states first gives each to the county on the row above" {
  tab = open_tab("/")
  tab.click("Add a paper")
  rows = "IL\tCook\nIN\tLake\nWI\tKenosha"
  tab.paste(county_field, rows)
  expect chips(tab).is_empty() and tab.has_text(css(".panel .problem"), "“IL” is a state’s code")
  tab.paste(county_field, "State\tCounty\n{rows}")
  expect chips(tab) == ["State", "County IL", "Cook IN", "Lake WI", "Kenosha"]
}
