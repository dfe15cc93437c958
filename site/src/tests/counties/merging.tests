// Counties that a saved book has twice, and merging one county into another.
import test_tabs { BrowserTab, css, open_tab }
import ../driving {
  back_up_and_restore, chips, click_each, open_saved, rename_county, row_texts, toggle,
}
import ../../rules/helpers { exclusive, shared }
import ../../rules/sketches { saved_book }

with test_tabs

// The Star's exclusive would clash with the Post's deal, if they spelled their county alike.
fn book_with(first: Str, second: Str) -> Text {
  saved_book(
    [first, second, "Ash"],
    [
      ("Star", [0], exclusive("2027-01-01", "2027-12-31")),
      ("Post", [1], shared("2027-06-01", "2028-05-31")),
      ("Sun", [0, 1, 2], none),
    ],
  ).text()
}

fn warnings(tab: BrowserTab) -> List<Text> { tab.texts(css(".alert p, p.alert")) }

fn listed(tab: BrowserTab) -> List<Text> { tab.texts(css(".merge li")) }

fn on_map(tab: BrowserTab) -> List<Text> {
  tab.click("Counties")
  names = tab.texts(css(".whole-map .tile > span"))
  tab.click("Grid")
  names
}

test "a saved book keeps two spellings of a county apart, and its warning names both" {
  for (first, second) in [("DeKalb IL", "De Kalb IL"), ("Lake IL", "Lake County IL")] {
    tab = open_saved(book_with(first, second))
    expect tab.is_visible("No clashes") and tab.stored(:local, "book") == book_with(first, second)
    expect warnings(tab).any(text => text.contains("“{first}” and “{second}”"))
    tab.close()
  }
}

test "several pairs are counted, and merged one at a time" {
  tab = open_saved(saved_book(["Ash", "St. Clair", "DeKalb", "Saint Clair", "De Kalb"], []).text())
  expect warnings(tab) == [
    "Your book has “St. Clair” and “Saint Clair” as two counties, which could hide a clash. That’s the first of 2 such pairs.",
  ]

  tab.click("Merge them…")
  expect tab.is_visible("Starts no new clash.")
  tab.click("Merge")
  expect warnings(tab)
    == ["Your book has “DeKalb” and “De Kalb” as two counties, which could hide a clash."]
  click_each(tab, ["Merge them…", "Merge"])
  expect warnings(tab).is_empty() and on_map(tab) == ["Ash", "St. Clair", "DeKalb"]
}

test "a merge lists the clash that it starts, and one Undo takes it all back" {
  saved = book_with("DeKalb IL", "De Kalb IL")
  tab = open_saved(saved)
  expect on_map(tab) == ["DeKalb IL", "De Kalb IL", "Ash"]
  click_each(tab, ["Merge them…", "Cancel"])
  expect tab.stored(:local, "book") == saved

  tab.click("Merge them…")
  expect listed(tab)
    == ["Moth Star and Post Print in DeKalb County, IL, Jun 1, 2027 – Dec 31, 2027"]
  tab.click("Merge")
  expect on_map(tab) == ["DeKalb IL", "Ash"] and warnings(tab).is_empty()
  expect tab.texts(css(".heading.paper")) == ["Star 1 county", "Post 1 county", "Sun 2 counties"]
  expect row_texts(tab, "Moth")[..2].all(text => text.starts_with("Clash"))

  tab.click("Undo")
  expect tab.stored(:local, "book") == saved and warnings(tab).size == 1
}

test "two Lakes come back from a backup, and merging them leaves the warning about the Post" {
  tab = open_saved(saved_book(["Lake", "Lake"], [("Star", [1], none), ("Post", [], none)]).text())
  back_up_and_restore(tab)
  about_post = "Your book has a paper, “Post”, that serves no county. Please mend that."
  expect on_map(tab) == ["Lake", "Lake"]
  expect warnings(tab)
    == ["Your book has two counties called “Lake”, which could hide a clash.", about_post]
  click_each(tab, ["Merge them…", "Merge"])
  expect on_map(tab) == ["Lake"] and warnings(tab) == [about_post]
}

test "renaming Jasper to alder offers to merge it into Alder, and does so only if that's agreed" {
  tab = open_tab("/")
  rename_county(tab, "Jasper", "alder")
  expect tab.is_visible("Merge “Jasper” into “Alder”?")
    and listed(tab) == [
      "Moth & Lantern Alder Beacon and Elk Eagle Print in Alder County, Dec 1, 2026 – Nov 30, 2027",
    ]

  tab.press("escape")
  expect tab.stored(:local, "book") is none and tab.is_disabled("Undo")
  click_each(tab, ["Rename", "Merge"])
  for _ in 0..2 {
    expect tab.is_visible("3 clashes to settle")
    expect on_map(tab).size == 26 and not on_map(tab).has("Jasper")
    tab.click("Edit Elk Eagle")
    expect chips(tab).sorted() == ["Alder", "Dunn", "Elk", "Knox"]
    tab.click("Your book")
    expect tab.has_text(css("dialog"), "8 papers and 22 deals")
    tab.reload()
  }
}

test "a rename merges either spelling into the other, and a county with no state into one with" {
  for (first, second) in [
    ("DeKalb IL", "De Kalb IL"), ("Lake IL", "Lake County IL"), ("Lake", "Lake IL"),
  ] {
    for (gone, into) in [(first, second), (second, first)] {
      tab = open_saved(book_with(first, second))
      rename_county(tab, gone, into)
      expect listed(tab).size == 1
      tab.click("Merge")
      expect on_map(tab) == [into, "Ash"] and tab.is_visible("1 clash to settle")
      tab.close()
    }
  }
}

test "an unsaved territory that has added or dropped a county follows it into another" {
  (adding, dropping, other) = (open_tab("/"), open_tab("/"), open_tab("/"))
  adding.click("Edit Harbor Herald")
  toggle(adding, "Jasper")
  dropping.click("Edit Elk Eagle")
  toggle(dropping, "Jasper")
  rename_county(other, "Jasper", "Alder")
  other.click("Merge")
  expect chips(adding) == ["Vale", "Wayne", "Bluff", "Cove", "Alder"]
  expect chips(dropping) == ["Dunn", "Elk", "Knox"]
  adding.click("Save paper")
  expect not on_map(other).has("Jasper")
}

test "an unsaved territory that has kept one of two spellings still has it once they're merged" {
  tab = open_saved(saved_book(["DeKalb", "De Kalb", "Ash"], [("Sun", [0, 1, 2], none)]).text())
  tab.click("Edit Sun")
  toggle(tab, "DeKalb")
  click_each(tab, ["Merge them…", "Merge"])
  expect chips(tab) == ["DeKalb", "Ash"]
}

test "the question about a merge has no links, and just its two buttons" {
  tab = open_tab("/")
  rename_county(tab, "Jasper", "Alder")
  expect listed(tab) == [
    "Moth & Lantern Alder Beacon and Elk Eagle Print in Alder County, Dec 1, 2026 – Nov 30, 2027",
  ]
  expect tab.texts(css(".merge :is(a, button)")) == ["Cancel", "Merge"]
}
