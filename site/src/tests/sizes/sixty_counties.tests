// A paper of 60 counties, on a phone.
import test_tabs { BrowserTab, css, role }
import ../driving { cell, click_each, open_book, row_texts, sign_in, stored_book, tick, type_deal }
import ../../rules/book { Book, Feature }
import ../../rules/helpers { exclusive }

with test_tabs

fn county_name(number: Int) -> Text { "Saint Francois {number.zero_pad(2)} MO" }

// The Post has every tenth of the Tribune's counties, and an exclusive on Moth there.
fn statewide_book() -> Book {
  var book = Book()
  for name in ["Moth", "Gull"] { book.add_feature(Feature { name, kind: :comic }) }
  book.save_paper(none, "Tribune", List.filled_by(60, n => county_name(n + 1)))
  book.save_paper(none, "Post", List.filled_by(6, n => county_name(10 * n + 10)))
  sign_in(edit book, "Moth", "Post", exclusive("2027-01-01", ""), [])
  sign_in(edit book, "Gull", "Tribune", exclusive("2026-01-01", "2026-12-31"), [])
  book
}

fn on_phone() -> BrowserTab {
  tab = open_book(statewide_book())
  tab.resize(390, 800)
  tab
}

fn fits(tab: BrowserTab, part: Str) -> Bool {
  box = tab.bounding_box(css(part))
  box.x >= 0.0
    and box.x + box.width <= 390.0
    and box.y >= 0.0
    and box.y + box.height <= 800.0
    and not tab.overflows_horizontally(css(part))
    and not tab.overflows_horizontally(css("html"))
}

fn sizes(tab: BrowserTab) -> List<Int?> {
  stored_book(tab).deals.map((_, deal) => deal.counties.map(own => Int(own.size)))
}

test "the form sells the clear counties, and its boxes stay put as the warning comes and goes" {
  set_time_limit(120s)
  tab = on_phone()
  expect row_texts(tab, "Moth")[0] == "Blocked 54 of 60 clear"
  tab.click(cell("Moth", "Tribune"))
  expect fits(tab, ".panel")
  tab.click("Sell it just there…")
  expect tab.count(css(".ticks .clashing")) == 6 and tab.is_visible("54 of 60 ticked")
  boxes = tab.bounding_box(css(".ticks"))
  tick(tab, county_name(60))
  expect tab.is_visible("Save with a clash") and tab.bounding_box(css(".ticks")) == boxes
  expect fits(tab, "dialog") and fits(tab, ".ticks") and fits(tab, "dialog footer")
  for number in [60, 1] { tick(tab, county_name(number)) }
  tab.click("Save deal")
  expect sizes(tab) == [none, none, 53] and fits(tab, ".panel")
  click_each(tab, ["Close panel", "Contracts"])
  expect not tab.overflows_horizontally(css("html"))
}

test "typed terms, a bundle and a redrawn territory each fit and can be saved" {
  set_time_limit(120s)
  tab = on_phone()
  type_deal(tab, "Gull", "Tribune", "1/1/26 1y except {county_name(7)}")
  expect fits(tab, ".cell-editor") and fits(tab, ".cell-editor footer")
  click_each(tab, ["Save with a clash", "Close panel", "Try a bundle", role(:checkbox, "Moth")])

  expect fits(tab, ".panel")
  click_each(tab, [
    "Sign 1 deal just there",
    "Close panel",
    "Edit Tribune",
    "Remove: {county_name(1)}",
    "None",
  ])

  expect fits(tab, ".panel")
  tab.click("Save paper")
  expect sizes(tab) == [none, 60, 59, 54]
}
