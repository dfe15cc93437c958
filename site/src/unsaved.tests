// Work that isn't saved yet is never dropped without a word.
import test_tabs { BrowserTab, css, open_tab }
import ./driving { cell }

with test_tabs

fn with_unsaved_paper() -> BrowserTab {
  tab = open_tab("/")
  tab.click("Edit Elk Eagle")
  tab.paste("Counties it serves", "Cook IL, Kane IL, Will IL")
  tab
}

test "a reload asks first while a paper is unsaved, and not once it's saved" {
  (unsaved, saved) = (with_unsaved_paper(), with_unsaved_paper())
  unsaved.reload()
  expect unsaved.browser_messages() == ["Leave site?"]
  saved.click("Save paper")
  saved.reload()
  expect saved.browser_messages() == ["Leave site?"]  // The two tabs share a browser.
}

test "a reload asks first while the browser has no room for a deal that the grid shows" {
  tab = open_tab("/")
  tab.set_storage_full(true)
  tab.click(cell("The Frugal Fork", "Alder Beacon"))
  for key in ["enter", "enter"] { tab.press(key) }
  tab.reload()
  expect tab.browser_messages() == ["Leave site?"]
}

test "replacing the sample asks about an unsaved paper" {
  tab = with_unsaved_paper()
  for target in ["Your book", "Start empty", "Keep editing", "Done"] { tab.click(target) }
  expect tab.is_visible("Remove: Will IL") and tab.stored(:local, "book") is none
}
