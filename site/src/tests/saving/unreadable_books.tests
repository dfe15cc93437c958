// A saved book that can't be read is handed back as a file.
import test_tabs { BrowserTab, css, open_tab }
import ../driving { add_feature, click_each, open_book, open_saved, sell_first_clear_term }
import ../../rules/book { Book }

with test_tabs

const in_warning = ".alert button"
const in_dialog = "dialog .unreadable button"

fn latest_download(tab: BrowserTab) -> List<u8>? { tab.downloads().last()?.body }

test "the warning offers an unreadable book, and so does Your book after a deal and a reload" {
  text = `{"counties":[[1,`
  tab = open_saved(text)
  tab.click(css(in_warning))
  expect latest_download(tab) == text.bytes

  sell_first_clear_term(tab, "The Frugal Fork", "Alder Beacon")
  tab.reload()
  tab.click("Your book")
  tab.click(css(in_dialog))
  expect tab.has_text(css("dialog"), "23 deals") and tab.downloads().size == 2
  expect latest_download(tab) == text.bytes
}

test "a browser that never had an unreadable book offers none" {
  tab = open_tab("/")
  click_each(tab, ["Your book", "Start empty", "Your book"])
  expect tab.count(css(in_warning)) == 0 and tab.count(css(in_dialog)) == 0
}

test "a tab whose saved book is damaged while it's open doesn't call its book the sample" {
  tab = open_book(Book())
  tab.store(:local, "book", "\{")
  expect tab.has_text(css(".alert"), "couldn’t be read. Open a backup")
  tab.reload()
  expect tab.has_text(css(".alert"), "so this is the sample.")
}

// Each of these can't be read.
table Damaged | text: Str {
  cut_short   | "\{\"counties\":[[1,"
  blank       | ""
  padded      | "\u{feff} Doña\r\n\t"
  reused_id   | `{"counties":[],"features":[[1,{"name":"Moth","kind":"comic"}]],"papers":[],"deals":[],"next_id":1}`
}

type Step = damage(Damaged) | reload | add_feature
type Steps = List<Step> where it.size <= 5

test "each unreadable book that the page has saved over, or would, is offered byte for byte" (
  steps: Steps,
) {
  set_time_limit(120s)
  tab = open_book(Book())
  var saved_over = Set<Text>(), current: Text? = none
  for number, step in steps {
    match step {
      :damage(damaged) => {
        current = "{damaged.text}"
        tab.store(:local, "book", current)
      }
      :reload => tab.reload()
      :add_feature => {
        add_feature(tab, "Strip {number}")
        if current.take() is some(text) { saved_over.add(text) }
      }
    }
  }

  expect tab.count(css(in_warning)) == if current is none { 0 } else { 1 }
  if current is some(text) {
    tab.click(css(in_warning))
    expect latest_download(tab) == text.bytes
    saved_over.add(text)
  }

  tab.click("Your book")
  var offered = List<List<u8>?>()
  for at in 1..=tab.count(css(in_dialog)) {
    tab.click(css("{in_dialog}:nth-child({at})"))
    offered.push(latest_download(tab))
  }

  expect offered.size == saved_over.size
  for text in saved_over { expect offered.any(file => file == text.bytes) }
}
