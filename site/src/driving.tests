// Steps and questions that the page tests share. Their clock starts on March 1, 2027.
import test_tabs { BrowserTab, css }

// What one row of the grid says, from left to right.
pub fn row_texts(tab: BrowserTab, feature: Str) -> List<Text> {
  names = tab.texts(css(".territory-grid tbody .heading strong"))
  at = names.find_where(name => name == feature) else panic("the grid has no such row")
  cells = tab.texts(css(".cell"))
  width = cells.size / names.size
  copy cells[at * width..(at + 1) * width]
}

pub fn legend(tab: BrowserTab) -> Text { tab.texts(css(".counts li")).join(", ") }

pub fn cell(feature: Str, paper: Str) -> Text { css(".cell[aria-label^=\"{feature}, {paper}:\"]") }

pub fn is_marked(tab: BrowserTab, feature: Str, paper: Str, mark: Str) -> Bool {
  (tab.attribute(cell(feature, paper), "class") else "").words().list().has(mark)
}

// Opens a new paper's panel, and leaves its counties to be entered.
pub fn begin_paper(tab: BrowserTab, name: Str) {
  tab.click("Add a paper")
  tab.type("Paper’s name", name)
}
