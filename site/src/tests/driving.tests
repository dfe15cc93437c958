// Steps and questions that the page tests share. Their clock starts on March 1, 2027.
import json
import test_tabs { BrowserTab, css, open_blank_tab, open_tab }
import ../rules/book { Book, Deal }
import ../rules/helpers { day, exclusive }
import ../rules/own_counties { as_own }
import ../rules/terms { Terms }
import ../sample { sample_book }

// What one row of the grid says, from left to right.
pub fn row_texts(tab: BrowserTab, feature: Str) -> List<Text> {
  names = tab.texts(css(".territory-grid tbody .heading strong"))
  at = names.find_where(name => name == feature) else panic("the grid has no such row")
  cells = tab.texts(css(".cell"))
  width = cells.size / names.size
  copy cells[at * width..(at + 1) * width]
}

pub fn legend(tab: BrowserTab) -> Text { tab.texts(css(".counts li")).join(", ") }

pub fn cell(feature: Str, paper: Str) -> Text { css(".cell[aria-label^=\"{feature}, {paper}:\"]") }

pub fn is_marked(tab: BrowserTab, feature: Str, paper: Str, mark: Str) -> Bool {
  (tab.attribute(cell(feature, paper), "class") else "").words().list().has(mark)
}

pub fn click_each(tab: BrowserTab, targets: [Text]) {
  for target in targets { tab.click(target) }
}

// Types terms into a cell, and leaves them unsaved.
pub fn type_deal(tab: BrowserTab, feature: Str, paper: Str, terms: Str) {
  tab.press_in(cell(feature, paper), "1")
  tab.type("New deal for {feature}, {paper}", terms)
}

pub fn sell(tab: BrowserTab, feature: Str, paper: Str, terms: Str) {
  type_deal(tab, feature, paper, terms)
  tab.press("enter")
}

pub fn sell_first_clear_term(tab: BrowserTab, feature: Str, paper: Str) {
  tab.click(cell(feature, paper))
  for _ in 0..2 { tab.press("enter") }
}

// Ticks or unticks a county in a deal's form.
pub fn tick(tab: BrowserTab, county: Str) { tab.click(css(".ticks label > span", text: county)) }

pub fn ticked(tab: BrowserTab) -> Text { tab.texts(css(".ticks input:checked + span")).join(" ") }

pub fn add_feature(tab: BrowserTab, title: Str) {
  tab.click("Add a feature")
  tab.type("Title", title)
  tab.click("Save feature")
}

// The page, in a browser that has this text saved as its book.
pub fn open_saved(text: Str) -> BrowserTab {
  tab = open_blank_tab()
  tab.store(:local, "book", text)
  tab.visit("/")
  tab
}

// Chooses a file in Your book. That asks a question, unless the book is the untouched sample.
pub fn open_backup(tab: BrowserTab, text: Str) {
  tab.add_file("backup.json", "application/json", text.bytes)
  tab.click("Your book")
  tab.type(css("input[type=file]"), "backup.json")
}

// Downloads a backup, starts an empty book, and opens the backup.
pub fn back_up_and_restore(tab: BrowserTab) {
  click_each(tab, ["Your book", "Download a backup", "Start empty", "Replace"])
  open_backup(tab, tab.downloads().last()?.text() else panic("a backup was downloaded"))
  tab.click("Replace")
}

pub fn the_sample() -> Book { sample_book(day("2027-03-01")) }

// Signs a deal that has its own counties, or that follows its paper if none are named.
pub fn sign_in(edit book: Book, feature: Str, paper: Str, terms: Terms, counties: [Text]) {
  book.sign(Deal {
    feature: book.features.keys().first_where(id => book.features[id].name == feature)
      else panic("the book has no such feature"),
    paper: book.papers.keys().first_where(id => book.papers[id].name == paper)
      else panic("the book has no such paper"),
    terms,
    counties: as_own(counties.map(name => book.county_spelled(name) else panic("no such county"))),
  })
}

// The sample, with Moth & Lantern sold to the Cedar Post on the first offer, in these counties.
pub fn sample_with_moth_in(counties: [Text]) -> Book {
  var book = the_sample()
  sign_in(
    edit book,
    "Moth & Lantern",
    "Cedar Post",
    exclusive("2027-04-01", "2028-03-31"),
    counties,
  )
  book
}

pub fn open_book(book: Book) -> BrowserTab { open_saved(json.encode(book)) }

pub fn stored_book(tab: BrowserTab) -> Book {
  json.try_decode<Book>(tab.stored(:local, "book") else "") else panic("a book has been saved")
}

// Each deal that has its own counties, as in "Overdue, Cedar Post: Boone Holt".
pub fn own_counties_in(book: Book) -> List<Text> {
  book.deals.values().filter_map(deal => {
    names = (try deal.counties).map(id => book.counties[id].name).sorted()
    "{book.features[deal.feature].name}, {book.papers[deal.paper].name}: {names.join(" ")}"
  })
}

// The sample, with a paper's panel open.
pub fn editing(paper: Str) -> BrowserTab {
  tab = open_tab("/")
  tab.click("Edit {paper}")
  tab
}

// Opens a new paper's panel, and leaves its counties to be entered.
pub fn begin_paper(tab: BrowserTab, name: Str) {
  tab.click("Add a paper")
  tab.type("Paper’s name", name)
}

pub fn add_paper(tab: BrowserTab, name: Str, pasted_counties: Str) {
  begin_paper(tab, name)
  tab.paste(county_field, pasted_counties)
  tab.click("Save paper")
}

pub fn delete_paper(tab: BrowserTab, name: Str) {
  click_each(tab, ["Edit {name}", "Delete this paper", "Delete paper"])
}

pub const county_field = "Counties it serves"

pub fn enter_counties(tab: BrowserTab, text: Str) {
  tab.type(county_field, text)
  tab.press("enter")
}

// The counties of the paper that's open, as its field lists them.
pub fn chips(tab: BrowserTab) -> List<Text> { tab.texts(css(".county-field li")) }

// The same as its map shows them, sorted.
pub fn served(tab: BrowserTab) -> List<Text> {
  tab.texts(css(".panel .tile[aria-pressed=true]")).sorted()
}

// A county on that map.
pub fn tile(name: Str) -> Text { css(".panel button.tile", text: name) }

pub fn toggle(tab: BrowserTab, name: Str) { tab.click(tile(name)) }

// A county on the whole map, under Counties.
pub fn county(name: Str) -> Text { css(".whole-map .tile > span", text: name) }

pub fn rename_county(tab: BrowserTab, from: Str, to: Str) {
  click_each(tab, ["Counties", county(from)])
  tab.type("County’s name", to)
  tab.click("Rename")
}
