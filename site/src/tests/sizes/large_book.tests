// A book the size of a real regional syndicate's, which doesn't fit on the screen.
import json
import test_tabs { css, role }
import ../driving {
  back_up_and_restore, cell, click_each, county_field, legend, open_book, open_saved,
  own_counties_in, stored_book,
}
import ../../rules/book { Book, Deal, Feature }
import ../../rules/helpers { day }
import ../../rules/ids { FeatureId, PaperId }
import ../../rules/terms { Offer }

with test_tabs

// Each paper shares two counties with the next, and each feature is sold to every third paper.
fn large_book() -> Book {
  var made = Book()
  var features = List<FeatureId>(), papers = List<PaperId>()
  for n in 0..60 {
    features.push(made.add_feature(Feature { name: "Strip {n}", kind: :comic }))
  }

  for n in 0..80 {
    papers.push(made.save_paper(none, "Paper {n}", List.filled_by(4, at => "Area {2 * n + at}")))
  }

  for row, feature in features {
    offer = Offer { start: day("2027-01-01"), months: 6 + row, media: :print, is_exclusive: true }
    for at in row % 3..80 by 3 {
      made.sign(Deal { feature, paper: papers[at], terms: offer.terms() })
    }
  }

  made
}

test "the keys and the panel's links reach cells that are far out of sight" {
  set_time_limit(120s)
  tab = open_book(large_book())
  tab.click(cell("Strip 0", "Paper 0"))
  tab.press("ctrl+end")
  expect tab.is_focused(cell("Strip 59", "Paper 79"))
  tab.press("left")
  expect tab.texts(css(".verdict strong")) == ["Opens Jun 1, 2032"]

  tab.click("Close panel")
  tab.click(css(".ending li:first-child button"))
  expect tab.bounding_box(cell("Strip 0", "Paper 0"))
    .overlaps(tab.bounding_box(css(".territory-grid")))
}

test "a large book can be reshaded, added to and redrawn" {
  set_time_limit(120s)
  tab = open_book(large_book())

  // Only the papers at the two ends, in every third row, have no neighbor with the feature.
  expect legend(tab) == "Available 40, Opens later 3160, Blocked 0, Sold 1600, Clash 0"
  tab.click("Online")
  expect legend(tab) == "Available 3200, Opens later 0, Blocked 0, Sold 1600, Clash 0"
  tab.click(cell("Strip 0", "Paper 1"))
  expect tab.count(css(".verdict")) == 1
  tab.press("enter")
  expect tab.count(css(".reading")) == 1
  tab.press("enter")
  expect tab.is_enabled("Undo")
  tab.click("Edit Paper 0")
  expect tab.texts(css(".tile.served")) == ["Area 0", "Area 1", "Area 2", "Area 3"]
  expect tab.count(css(".tile")) == 8
  tab.type(county_field, "Area 6,")
  expect tab.is_visible("Save with 20 new clashes")
  tab.type("Paper’s name", "P")
  expect tab.is_visible("Save with 20 new clashes")
  tab.click("Contracts")
  expect tab.count(css(".contracts tbody tr")) > 0
}

test "a large book is reshaded for Mondays and for the 1st" {
  set_time_limit(120s)
  tab = open_book(large_book())

  // Strip 0's deals end on June 30, which is a Wednesday.
  for (kind, opening) in [("Monday", "Jul 5, 2027"), ("1st of a month", "Jul 1, 2027")] {
    tab.type("Starts on", kind)
    expect tab.texts(cell("Strip 0", "Paper 1")) == ["Opens {opening} 2 of 4 clear"]
    expect legend(tab) == "Available 40, Opens later 3160, Blocked 0, Sold 1600, Clash 0"
  }
}

test "a large book comes back from its backup, and has two spellings merged" {
  set_time_limit(120s)

  // Papers 0 and 3 have the same twenty features.
  tab = open_saved(json.encode(large_book()).replace(`"Area 6"`, `"Area-0"`))
  back_up_and_restore(tab)
  tab.click("Merge them…")
  expect tab.is_visible("This starts 20 clashes") and tab.count(css(".merge li")) == 20
  tab.click("Merge")
  expect tab.is_visible("20 clashes to settle")
}

test "a large book has deals left in place, and others sold where they're clear" {
  set_time_limit(120s)
  tab = open_book(large_book())
  click_each(tab, ["Edit Paper 0", "Remove: Area 0", "None", "Save paper"])
  click_each(tab, [cell("Strip 0", "Paper 1"), "Sell it just there…", "Save deal", "Try a bundle"])

  click_each(tab, [
    role(:checkbox, "Strip 0"),
    role(:checkbox, "Strip 3"),
    "Sign 1 deal just there",
  ])

  own = own_counties_in(stored_book(tab))
  expect own[..20].all(text => text.ends_with("Paper 0: Area 0 Area 1 Area 2 Area 3"))
  expect own[20..] == ["Strip 0, Paper 1: Area 4 Area 5", "Strip 3, Paper 1: Area 4 Area 5"]
  expect legend(tab).ends_with("Clash 0")
}
