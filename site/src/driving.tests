// Steps and questions that the page tests share. Their clock starts on March 1, 2027.
import test_tabs { BrowserTab, css, open_blank_tab }

// What one row of the grid says, from left to right.
pub fn row_texts(tab: BrowserTab, feature: Str) -> List<Text> {
  names = tab.texts(css(".territory-grid tbody .heading strong"))
  at = names.find_where(name => name == feature) else panic("the grid has no such row")
  cells = tab.texts(css(".cell"))
  width = cells.size / names.size
  copy cells[at * width..(at + 1) * width]
}

pub fn legend(tab: BrowserTab) -> Text { tab.texts(css(".counts li")).join(", ") }

pub fn cell(feature: Str, paper: Str) -> Text { css(".cell[aria-label^=\"{feature}, {paper}:\"]") }

pub fn is_marked(tab: BrowserTab, feature: Str, paper: Str, mark: Str) -> Bool {
  (tab.attribute(cell(feature, paper), "class") else "").words().list().has(mark)
}

// Opens a new paper's panel, and leaves its counties to be entered.
pub fn begin_paper(tab: BrowserTab, name: Str) {
  tab.click("Add a paper")
  tab.type("Paper’s name", name)
}

// The page, in a browser that has this text saved as its book.
pub fn open_saved(text: Str) -> BrowserTab {
  tab = open_blank_tab()
  tab.store(:local, "book", text)
  tab.visit("/")
  tab
}

// Chooses a file in Your book. That asks a question, unless the book is the untouched sample.
pub fn open_backup(tab: BrowserTab, text: Str) {
  tab.add_file("backup.json", "application/json", text.bytes)
  tab.click("Your book")
  tab.type(css("input[type=file]"), "backup.json")
}

// Downloads a backup, starts an empty book, and opens the backup.
pub fn back_up_and_restore(tab: BrowserTab) {
  for target in ["Your book", "Download a backup", "Start empty", "Replace"] { tab.click(target) }
  open_backup(tab, tab.downloads().last()?.text() else panic("a backup was downloaded"))
  tab.click("Replace")
}
