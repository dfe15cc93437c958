// Counties that a saved book has twice, and merging one county into another.
import test_tabs { BrowserTab, css }
import ./driving { open_saved }
import ./rules/helpers { exclusive, shared }
import ./rules/sketches { saved_book }

with test_tabs

// The Star's exclusive would clash with the Post's deal, if they spelled their county alike.
fn book_with(first: Str, second: Str) -> Text {
  saved_book(
    [first, second, "Ash"],
    [
      ("Star", [0], exclusive("2027-01-01", "2027-12-31")),
      ("Post", [1], shared("2027-06-01", "2028-05-31")),
      ("Sun", [0, 1, 2], none),
    ],
  ).text()
}

fn warnings(tab: BrowserTab) -> List<Text> { tab.texts(css(".alert")) }

test "a saved book keeps two spellings of a county apart, and its warning names both" {
  for (first, second) in [("DeKalb IL", "De Kalb IL"), ("Lake IL", "Lake County IL")] {
    tab = open_saved(book_with(first, second))
    expect tab.is_visible("No clashes") and tab.stored(:local, "book") == book_with(first, second)
    expect warnings(tab).any(text => text.contains("“{first}” and “{second}”"))
    tab.close()
  }
}

test "several pairs are counted, and the first is named" {
  tab = open_saved(saved_book(["Ash", "St. Clair", "DeKalb", "Saint Clair", "De Kalb"], []).text())
  expect warnings(tab) == [
    "Your book has “St. Clair” and “Saint Clair” as two counties, which could hide a clash. That’s the first of 2 such pairs.",
  ]
}
