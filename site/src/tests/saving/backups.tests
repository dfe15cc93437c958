// Downloading and opening a backup, and starting another book.
import json
import test_tabs { css, open_tab }
import ../driving {
  add_feature, back_up_and_restore, begin_paper, cell, click_each, county_field, legend,
  open_backup, open_saved, row_texts, sell_first_clear_term, stored_book, the_sample, toggle,
}
import ../../rules/book { Book }
import ../../rules/sketches { Sketch, contents }

with test_tabs

test "a book can be built from nothing" {
  tab = open_tab("/")
  tab.click("start your own")
  expect tab.is_visible("A clean page") and tab.is_disabled("Try a bundle")
  add_feature(tab, "Moth")
  for (paper, counties) in [("Star", "Ash, Birch,"), ("Post", "birch, Cedar,")] {
    begin_paper(tab, paper)
    tab.type(county_field, counties)
    tab.click("Save paper")
  }

  sell_first_clear_term(tab, "Moth", "Star")
  expect row_texts(tab, "Moth") == ["Exclusive Apr ’27–Mar ’28", "Opens Apr 1, 2028 1 of 2 clear"]
}

test "a backup brings the book back, after asking" {
  tab = open_tab("/")
  before = legend(tab)
  tab.click("Your book")
  tab.click("Download a backup")
  tab.add_file("backup.json", "application/json", tab.downloads()[0].body)
  tab.click("Start empty")
  tab.click("Your book")
  tab.type(css("input[type=file]"), "backup.json")
  tab.click("Replace")
  expect legend(tab) == before
}

test "a file that isn't a backup changes nothing" {
  tab = open_tab("/")
  tab.add_file("notes.json", "application/json", "\{}".bytes)
  tab.click("Your book")
  tab.type(css("input[type=file]"), "notes.json")
  expect tab.is_visible("That file isn’t a backup from this page, so nothing was changed.")
  tab.click("Done")
  expect tab.is_disabled("Undo")
}

test "a damaged save is owned up to, and a full store doesn't claim to have saved" {
  tab = open_saved("\{")
  expect tab.has_text(css(".alert"), "couldn’t be read")
  tab.set_storage_full(true)
  sell_first_clear_term(tab, "The Frugal Fork", "Alder Beacon")
  expect not tab.is_visible("Deal added.")
  tab.set_storage_full(false)
  sell_first_clear_term(tab, "The Frugal Fork", "Harbor Herald")
  expect tab.is_visible("Deal added.")
}

// The first version wrote this, after both counties were renamed "Lake County County".
const twins_backup = `{"counties":[[2,{"name":"Lake County","tile":{"column":0,"row":0}}],[4,{"name":"Lake County","tile":{"column":1,"row":0}}]],"features":[[1,{"name":"Moth","kind":"comic"}]],"papers":[[3,{"name":"Sun","counties":[2]}],[5,{"name":"Star","counties":[4]}]],"deals":[],"next_id":6}`

// That backup, with these names for its counties.
fn backup_with(first: Str, second: Str) -> Text {
  (start, rest) = twins_backup.cut_text("Lake County")
  "{start}{first}{(rest else "").replace("Lake County", second)}"
}

// A backup once it has replaced the sample, which gives it new ids.
fn as_opened(text: Str) -> Text {
  var book = the_sample()
  book.replace_with(json.decode<Book>(text))
  json.encode(book)
}

test "a backup with a county twice, or a paper with no county, opens with a warning" {
  for (text, flaw) in [
    (backup_with("Lake", "Lake"), "two counties called “Lake”, which could hide a clash"),
    (
      backup_with("St. Clair", "st clair"),
      "“St. Clair” and “st clair” as two counties, which could hide a clash",
    ),
    (backup_with("Ash", "Birch").replace("[4]", "[]"), "a paper, “Star”, that serves no county"),
    (twins_backup.replace("[2]", "[]"), "a paper, “Sun”, that serves no county"),
  ] {
    tab = open_tab("/", browser: flaw)
    open_backup(tab, text)
    expect tab.stored(:local, "book") == as_opened(text)
    expect tab.texts(css(".alert")).any(warning => warning.contains(flaw))
  }

  tab = open_tab("/")
  open_backup(tab, backup_with("Lake", "Lake IL"))
  expect tab.stored(:local, "book") == as_opened(backup_with("Lake", "Lake IL"))
    and tab.count(css(".alert")) == 0
}

test "a backup that refers to a county that it doesn't have is refused" {
  tab = open_tab("/")
  open_backup(tab, twins_backup.replace("[4]", "[1]"))
  expect tab.is_visible("That file isn’t a backup from this page, so nothing was changed.")
  expect tab.stored(:local, "book") is none
}

test "the copies that the first version could make still open, with a warning until they're mended" {
  tab = open_tab("/")
  open_backup(tab, twins_backup)
  expect tab.stored(:local, "book") == as_opened(twins_backup)
  expect tab.texts(css(".alert p"))
    == ["Your book has two counties called “Lake County”, which could hide a clash."]

  tab.click("Counties")
  tab.click(css(".whole-map .spot:first-child .tile"))
  tab.type("County’s name", "Lake, IL")
  tab.click("Rename")
  expect tab.count(css(".alert")) == 0
}

test "a book that's already in the browser is kept whatever its flaws, and they're pointed out" {
  for (text, flaw) in [
    (backup_with("Lake", "Lake"), "two counties called “Lake”"),
    (backup_with("Ash", "Birch").replace("[4]", "[]"), "“Star”, that serves no county"),
  ] {
    tab = open_saved(text)
    expect row_texts(tab, "Moth") == ["Available", "Available"]
      and tab.has_text(css(".alert"), flaw)
    tab.close()
  }
}

test "a book that the page warns about opens from its own backup, with the warning" {
  for (text, flaw) in [
    (backup_with("Ash", "Birch").replace("[4]", "[]"), "“Star”, that serves no county"),
    (backup_with("Lake", "Lake"), "two counties called “Lake”"),
  ] {
    tab = open_saved(text)
    back_up_and_restore(tab)
    expect row_texts(tab, "Moth").size == 2 and tab.has_text(css(".alert"), flaw)
    tab.close()
  }
}

test "whatever book the browser has, it's warned of any twins, and its backup opens as that book" (
  sketch: Sketch,
) {
  set_time_limit(120s)
  tab = open_saved(sketch.saved().text())
  warnings = tab.texts(css(".alert"))
  has_twins = Set.of(sketch.counties.map(name => name.meant)).size < sketch.counties.size
  expect tab.is_visible("Merge them…") == has_twins
  back_up_and_restore(tab)
  opened = stored_book(tab)
  expect contents(opened) == contents(sketch.saved().book())
  expect tab.texts(css(".alert")) == warnings
}

test "a backup has the changes that were made, and saying no to Replace keeps them" {
  tab = open_tab("/")
  add_feature(tab, "Night Shift")
  saved = tab.stored(:local, "book") else panic("the feature was saved")
  tab.click("Your book")
  tab.click("Download a backup")
  expect tab.downloads()[0].text() == saved
  tab.click("Start empty")
  tab.click("Cancel")
  expect tab.stored(:local, "book") == saved
}

test "neither an unsaved paper nor a bundle's ticks carry over to another book" {
  tab = open_tab("/")
  tab.click(cell("Overdue", "Elk Eagle"))
  tab.click("Try a bundle")
  expect tab.count(css(".panel-footer")) == 1
  tab.click("Edit Quarry Times")
  toggle(tab, "Pike")
  expect legend(tab).ends_with("Clash 2")
  tab.click("Your book")
  tab.click("Load the sample")
  tab.click("Discard")
  expect legend(tab).ends_with("Clash 4")
  tab.click("Try a bundle")
  expect tab.count(css(".panel-footer")) == 0
}

test "a paper that was chosen under Sell to is forgotten with its book, even if Undo brings that back" {
  tab = open_tab("/")
  tab.click("Try a bundle")
  first = tab.value("Sell to")
  tab.type("Sell to", "Elk Eagle")
  expect tab.value("Sell to") != first
  click_each(tab, ["Your book", "Load the sample", "Undo", "Try a bundle"])
  expect tab.value("Sell to") == first
}

test "another book drops a new paper, and its first bundle begins with the open cell" {
  tab = open_tab("/")
  click_each(tab, [cell("Overdue", "Elk Eagle"), "Try a bundle", "Add a paper"])
  tab.type("Paper’s name", "Sun")
  click_each(tab, ["Your book", "Load the sample", "Discard"])
  expect tab.count(css(".heading.paper")) == 8 and tab.is_enabled("Undo")
  click_each(tab, [cell("Overdue", "Elk Eagle"), "Try a bundle"])
  expect tab.count(css(".panel-footer")) == 1
}

test "renaming a paper leaves its counties alone, even if another has the same name" {
  for (second, counties) in [
    ("Lake County", "[4]"), ("Lake County", "[2,4]"), ("lake county", "[2,4]"),
  ] {
    text = backup_with("Lake County", second).replace("[4]", counties)
    tab = open_saved(text)
    tab.click("Edit Star")
    tab.type("Paper’s name", "Comet")
    tab.click("Save paper")
    expect tab.stored(:local, "book") == text.replace("Star", "Comet")
    tab.close()
  }
}
