// What's open in a tab goes by id, so an id must never come to stand for something else.
import json
import test_tabs { BrowserTab, css, open_blank_tab, open_tab, role }
import ../../rules/book { Book }

with test_tabs

fn one_paper(name: Str, counties: [Text]) -> Book {
  var book = Book()
  book.save_paper(none, name, counties)
  book
}

fn open_on(book: Book) -> BrowserTab {
  tab = open_blank_tab()
  tab.store(:local, "book", json.encode(book))
  tab.visit("/")
  tab
}

fn open_backup(tab: BrowserTab, book: Book) {
  tab.add_file("backup.json", "application/json", json.encode(book).bytes)
  tab.click("Your book")
  tab.type(css("input[type=file]"), "backup.json")
  tab.click("Replace")
}

fn add_feature(tab: BrowserTab, title: Str) {
  tab.click("Add a feature")
  tab.type("Title", title)
  tab.click("Save feature")
}

test "an edit of one book's paper can't be saved over another book's" {
  tab = open_on(one_paper("Star", ["Ash"]))
  tab.click("Edit Star")
  tab.type("Counties it serves", "Birch,")
  expect tab.is_visible("Save paper")
  open_backup(open_tab("/"), one_paper("Post", ["Cook"]))
  expect not tab.is_visible("Save paper")
  expect tab.texts(css(".heading.paper")) == ["Post 1 county"]
}

test "a new paper's county doesn't turn into the one that another book has in its place" {
  tab = open_on(one_paper("Star", ["Ash"]))
  tab.click("Add a paper")
  tab.click(css("button.tile", text: "Ash"))
  open_backup(open_tab("/"), one_paper("Post", ["Cook"]))
  expect tab.texts(css(".county-field li")) == ["Ash"]
}

test "a county that was renamed and moved while this tab was frozen isn't added again" {
  (tab, other) = (open_tab("/"), open_tab("/", browser: "other"))
  tab.click("Add a paper")
  tab.type("Paper’s name", "Sun")
  tab.click(css("button.tile", text: "Knox"))
  other.click("Counties")
  other.click(css(".tile > span", text: "Knox"))
  other.type("County’s name", "Nox")
  other.click("Rename")
  other.click("Rearrange")
  for name in ["Nox", "Alder"] { other.click(css(".tile > span", text: name)) }
  tab.store(:local, "book", other.stored(:local, "book"), is_heard: false)
  tab.click("Save paper")
  expect tab.texts(css(".county-field li")) == ["Nox"]
}

test "a feature isn't in a bundle because one that was undone had been" {
  tab = open_tab("/")
  add_feature(tab, "Owl")
  tab.click("Try a bundle")
  tab.click(role(:checkbox, "Owl"))
  tab.click("Undo")
  add_feature(tab, "Wren")
  expect not tab.is_checked(role(:checkbox, "Wren"))
}

type Step = add_feature | add_paper | start_empty | open_backup | undo | redo
type Steps = List<Step> where it.size <= 6

// Each id in the book, with the name of what has it.
fn names_by_id(book: Book) -> List<(Int, Text)> {
  book.counties.map((id, it) => (Int(id), copy it.name))
    + book.features.map((id, it) => (Int(id), copy it.name))
    + book.papers.map((id, it) => (Int(id), copy it.name))
}

// Whatever a step adds has `number` in its name, so a name stands for just one thing.
fn Step.follow(self, tab: BrowserTab, number: Int) {
  match self {
    :add_feature => add_feature(tab, "Strip {number}")
    :add_paper => {
      tab.click("Add a paper")
      tab.type("Paper’s name", "Daily {number}")
      tab.paste("Counties it serves", "Area {number},")
      tab.click("Save paper")
    }
    :start_empty => for target in ["Your book", "Start empty", "Replace"] { tab.click(target) }
    :open_backup => open_backup(tab, one_paper("Weekly {number}", ["Shire {number}"]))
    :undo => tab.press("ctrl+z")
    :redo => tab.press("ctrl+shift+z")
  }
}

test "an id stands for one thing, whatever is added, opened, undone or redone" (steps: Steps) {
  set_time_limit(120s)
  first = one_paper("Star", ["Ash"])
  tab = open_on(first)
  var meanings = Map.of(names_by_id(first), it => it)
  for number, step in steps {
    step.follow(tab, number)
    book = json.decode<Book>(tab.stored(:local, "book") else "")
    for (id, name) in names_by_id(book) { expect meanings.get_or_insert(id, name) == name }
  }
}
