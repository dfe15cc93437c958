// Backups that have been edited by hand.
import json
import test_tabs { css, open_tab }
import ../driving {
  add_feature, county, open_backup, open_saved, sell_first_clear_term, stored_book, the_sample,
}
import ../../rules/book { Book, Deal, Paper }
import ../../rules/ids { CountyId, DealId, FeatureId, PaperId }
import ../../rules/own_counties { OwnCounties }
import ../../rules/sketches { Saved, Sketch, contents }

with test_tabs

fn sample() -> Saved { json.decode<Saved>(json.encode(the_sample())) }

test "a backup with the largest next_id opens, takes a deal, and opens again" {
  text = Saved { ..sample(), next_id: 9223372036854775807 }.text()
  tab = open_tab("/")
  open_backup(tab, text)
  expect stored_book(tab).deals.size == 22
  sell_first_clear_term(tab, "The Frugal Fork", "Alder Beacon")
  expect stored_book(tab).deals.size == 23
  open_backup(tab, text)
  tab.click("Replace")
  expect stored_book(tab).deals.size == 22
}

test "a book that an earlier version opened from such a backup still takes a deal" {
  tab = open_saved(Saved { ..sample(), next_id: 9223372036854775807 }.text())
  sell_first_clear_term(tab, "The Frugal Fork", "Alder Beacon")
  expect stored_book(tab).deals.size == 23
}

// Where a book's ids begin, how far apart they are, and the next. A sketch's are from 1 to 12.
table Ids | first: Int           | step: Int          | next: Int {
  usual   | 0                    | 1                  | 13
  skipped | 0                    | 1                  | 9223372036854775807
  highest | 9223372036854775794  | 1                  | 9223372036854775807
  lowest  | -9223372036854775807 | 1                  | 0
  spread  | -6000000000000000000 | 700000000000000000 | 4000000000000000000
}

fn Ids.renumbered(self, id: Int) -> Int { @first + @step * id }

fn Ids.given_to(self, saved: Saved) -> Saved {
  var made = Saved { next_id: @next }
  for id, it in saved.counties { made.counties[CountyId(@renumbered(Int(id)))] = it }
  for id, it in saved.features { made.features[FeatureId(@renumbered(Int(id)))] = it }
  for id, it in saved.papers {
    counties = it.counties.map(county => CountyId(@renumbered(Int(county))))
    made.papers[PaperId(@renumbered(Int(id)))] = Paper { ..it, counties }
  }

  for id, it in saved.deals {
    (feature, paper) =
      (FeatureId(@renumbered(Int(it.feature))), PaperId(@renumbered(Int(it.paper))))
    counties =
      OwnCounties.of((it.counties else []).map(county => CountyId(@renumbered(Int(county)))))
    made.deals[DealId(@renumbered(Int(id)))] = Deal { ..it, feature, paper, counties }
  }

  made
}

test "whatever its ids, a book opens from a backup or the browser, and can be worked in" (
  sketch: Sketch,
  ids: Ids,
  is_backup: Bool,
) {
  set_time_limit(120s)
  text = ids.given_to(sketch.saved()).text()
  tab = open_saved(if is_backup { json.encode(Book()) } else { text })
  if is_backup {
    open_backup(tab, text)
    tab.click("Replace")
  }

  add_feature(tab, "Owl")
  expect stored_book(tab).features.size == 2
  expect contents(stored_book(tab)) == contents(sketch.saved().book())
}

test "two counties that were put on one tile can each be clicked, from a backup or the browser" {
  var edited = sample()
  edited.counties[CountyId(2)].tile = edited.counties[CountyId(1)].tile
  from_backup = open_tab("/", browser: "other")
  open_backup(from_backup, edited.text())
  for tab in [from_backup, open_saved(edited.text())] {
    tab.click("Counties")
    (alder, boone) = (county("Alder"), county("Boone"))
    expect not tab.bounding_box(alder).overlaps(tab.bounding_box(boone))
    for (target, title) in [(alder, "Alder County"), (boone, "Boone County")] {
      tab.click(target)
      expect tab.texts(css(".panel h2")) == [title]
    }
  }
}
