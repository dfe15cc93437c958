// A saved book that can't be read is handed back as a file.
import test_tabs { BrowserTab, css, open_tab }
import ./driving { cell, open_saved }

with test_tabs

const in_warning = ".alert button"
const in_dialog = "dialog .unreadable button"

fn latest_download(tab: BrowserTab) -> List<u8>? { tab.downloads().last()?.body }

test "the warning offers an unreadable book, and so does Your book after a deal and a reload" {
  text = `{"counties":[[1,`
  tab = open_saved(text)
  tab.click(css(in_warning))
  expect latest_download(tab) == text.bytes

  tab.click(cell("The Frugal Fork", "Alder Beacon"))
  for _ in 0..2 { tab.press("enter") }
  tab.reload()
  tab.click("Your book")
  tab.click(css(in_dialog))
  expect tab.has_text(css("dialog"), "23 deals") and tab.downloads().size == 2
  expect latest_download(tab) == text.bytes
}

test "a browser that never had an unreadable book offers none" {
  tab = open_tab("/")
  for target in ["Your book", "Start empty", "Your book"] { tab.click(target) }
  expect tab.count(css(in_warning)) == 0 and tab.count(css(in_dialog)) == 0
}
