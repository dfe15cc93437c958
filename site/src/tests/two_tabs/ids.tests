// What's open in a tab goes by id, so an id must never come to stand for something else.
import json
import test_tabs { BrowserTab, css, open_tab, role }
import ../../rules/book { Book }
import ../driving {
  add_feature, add_paper, begin_paper, chips, click_each, county, county_field, open_backup,
  open_book, rename_county, stored_book, toggle,
}

with test_tabs

fn one_paper(name: Str, counties: [Text]) -> Book {
  var book = Book()
  book.save_paper(none, name, counties)
  book
}

fn replace_book(tab: BrowserTab, book: Book) {
  open_backup(tab, json.encode(book))
  tab.click("Replace")
}

test "an edit of one book's paper can't be saved over another book's" {
  tab = open_book(one_paper("Star", ["Ash"]))
  tab.click("Edit Star")
  tab.type(county_field, "Birch,")
  expect tab.is_visible("Save paper")
  replace_book(open_tab("/"), one_paper("Post", ["Cook"]))
  expect not tab.is_visible("Save paper")
  expect tab.texts(css(".heading.paper")) == ["Post 1 county"]
}

test "a new paper's county doesn't turn into the one that another book has in its place" {
  tab = open_book(one_paper("Star", ["Ash"]))
  tab.click("Add a paper")
  toggle(tab, "Ash")
  replace_book(open_tab("/"), one_paper("Post", ["Cook"]))
  expect chips(tab) == ["Ash"]
}

test "a county that was renamed and moved while this tab was frozen isn't added again" {
  (tab, other) = (open_tab("/"), open_tab("/", browser: "other"))
  begin_paper(tab, "Sun")
  toggle(tab, "Knox")
  rename_county(other, "Knox", "Nox")
  other.click("Rearrange")
  for name in ["Nox", "Alder"] { other.click(county(name)) }
  tab.store(:local, "book", other.stored(:local, "book"), is_heard: false)
  tab.click("Save paper")
  expect chips(tab) == ["Nox"]
}

test "a feature isn't in a bundle because one that was undone had been" {
  tab = open_tab("/")
  add_feature(tab, "Owl")
  tab.click("Try a bundle")
  tab.click(role(:checkbox, "Owl"))
  tab.click("Undo")
  add_feature(tab, "Wren")
  expect not tab.is_checked(role(:checkbox, "Wren"))
}

type Step = add_feature | add_paper | start_empty | open_backup | undo | redo
type Steps = List<Step> where it.size <= 6

// Each id in the book, with the name of what has it.
fn names_by_id(book: Book) -> List<(Int, Text)> {
  book.counties.map((id, it) => (Int(id), copy it.name))
    + book.features.map((id, it) => (Int(id), copy it.name))
    + book.papers.map((id, it) => (Int(id), copy it.name))
}

// Whatever a step adds has `number` in its name, so a name stands for just one thing.
fn Step.follow(self, tab: BrowserTab, number: Int) {
  match self {
    :add_feature => add_feature(tab, "Strip {number}")
    :add_paper => { add_paper(tab, "Daily {number}", "Area {number},") }
    :start_empty => click_each(tab, ["Your book", "Start empty", "Replace"])
    :open_backup => replace_book(tab, one_paper("Weekly {number}", ["Shire {number}"]))
    :undo => tab.press("ctrl+z")
    :redo => tab.press("ctrl+shift+z")
  }
}

test "an id stands for one thing, whatever is added, opened, undone or redone" (steps: Steps) {
  set_time_limit(120s)
  first = one_paper("Star", ["Ash"])
  tab = open_book(first)
  var meanings = Map.of(names_by_id(first), it => it)
  for number, step in steps {
    step.follow(tab, number)
    book = stored_book(tab)
    for (id, name) in names_by_id(book) { expect meanings.get_or_insert(id, name) == name }
  }
}
