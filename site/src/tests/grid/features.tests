// Adding, renaming and deleting features, and how far Undo goes.
import test_tabs { css, open_tab }
import ../driving { add_feature, cell, legend, row_texts, the_sample }

with test_tabs

test "a new feature needs a title of its own, and is then for sale everywhere" {
  tab = open_tab("/")
  tab.click("Add a feature")
  expect tab.is_disabled("Save feature")
  tab.type("Title", " overdue")
  expect tab.is_visible("Another feature has that title.") and tab.is_disabled("Save feature")
  tab.type("Title", "Night Shift")
  tab.press("enter")
  expect row_texts(tab, "Night Shift") == List.filled(8, "Available")
}

test "a renamed feature keeps its deals" {
  tab = open_tab("/")
  tab.click("Edit Captain Turnip")
  tab.type("Title", "Major Turnip")
  tab.type("Kind", "Column")
  tab.click("Save feature")
  expect tab.texts(css("tbody .heading"))[0] == "Major Turnip Column"
  expect tab.texts(css(".clashes strong")) == ["Major Turnip", "Ask Aunt Vera"]
}

test "deleting a feature takes its deals, and closes its open cell" {
  tab = open_tab("/")
  tab.click(cell("Captain Turnip", "Quarry Times"))
  tab.click("Edit Captain Turnip")
  tab.click("Delete…")
  expect tab.is_visible("This also deletes its 3 deals.")
  tab.click("Delete feature")
  expect tab.is_visible("1 clash to settle")
  expect legend(tab) == "Available 23, Opens later 15, Blocked 9, Sold 15, Clash 2"
}

test "a feature's form opens as it's saved, and doesn't count its own title as taken" {
  tab = open_tab("/")
  tab.click("Edit Stargazer")
  tab.click("Save feature")
  expect tab.texts(css("tbody .heading"))[7] == "Stargazer Column" and tab.is_disabled("Undo")
}

test "a title that looks just like another's is taken" {
  tab = open_tab("/")
  tab.click("Add a feature")
  tab.paste("Title", "Captain\u{a0}Turnip")
  expect tab.is_visible("Another feature has that title.")
}

test "Undo takes back the last 100 changes, and no more" {
  set_time_limit(120s)
  tab = open_tab("/")
  for number in 1..=101 { add_feature(tab, "F{number}") }
  for _ in 0..100 { tab.press("ctrl+z") }
  expect tab.is_disabled("Undo")
  expect tab.texts(css("tbody .heading strong"))
    == the_sample().features.map((_, feature) => copy feature.name) + ["F1"]
}
