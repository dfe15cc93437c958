import test_tabs { css, open_blank_tab, open_tab }
import ./driving { cell, legend, row_texts }

with test_tabs

test "a book can be built from nothing" {
  tab = open_tab("/")
  tab.click("start your own")
  expect tab.is_visible("A clean page") and tab.is_disabled("Try a bundle")
  tab.click("Add a feature")
  tab.type("Title", "Moth")
  tab.click("Save feature")
  for (paper, counties) in [("Star", "Ash, Birch,"), ("Post", "birch, Cedar,")] {
    tab.click("Add a paper")
    tab.type("Paper’s name", paper)
    tab.type("Counties it serves", counties)
    tab.click("Save paper")
  }

  tab.click(cell("Moth", "Star"))
  tab.press("enter")
  tab.press("enter")
  expect row_texts(tab, "Moth") == ["Exclusive Apr ’27–Mar ’28", "Opens Apr 1, 2028"]
}

test "a backup brings the book back, after asking" {
  tab = open_tab("/")
  before = legend(tab)
  tab.click("Your book")
  tab.click("Download a backup")
  tab.add_file("backup.json", "application/json", tab.downloads()[0].body)
  tab.click("Start empty")
  tab.click("Your book")
  tab.type(css("input[type=file]"), "backup.json")
  tab.click("Replace")
  expect legend(tab) == before
}

test "a file that isn't a backup changes nothing" {
  tab = open_tab("/")
  tab.add_file("notes.json", "application/json", "\{}".bytes)
  tab.click("Your book")
  tab.type(css("input[type=file]"), "notes.json")
  expect tab.is_visible("That file isn’t a backup from this page, so nothing was changed.")
  tab.click("Done")
  expect tab.is_disabled("Undo")
}

test "a damaged save is owned up to, and a full store doesn't claim to have saved" {
  tab = open_blank_tab()
  tab.store(:local, "book", "\{")
  tab.visit("/")
  expect tab.has_text(css(".alert"), "couldn’t be read")
  tab.set_storage_full(true)
  tab.click(cell("The Frugal Fork", "Alder Beacon"))
  tab.press("enter")
  tab.press("enter")
  expect not tab.is_visible("Deal added.")
  tab.set_storage_full(false)
  tab.click(cell("The Frugal Fork", "Harbor Herald"))
  tab.press("enter")
  tab.press("enter")
  expect tab.is_visible("Deal added.")
}
