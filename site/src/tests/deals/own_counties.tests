// What the page shows of a deal that has its own counties, and how it keeps them.
import csv
import json
import test_tabs { BrowserTab, css, open_tab }
import ../driving {
  back_up_and_restore, cell, click_each, county, open_backup, open_book, open_saved,
  own_counties_in, rename_county, row_texts, sample_with_moth_in, sign_in, stored_book, the_sample,
  tile,
}
import ../../rules/helpers { add_county_on, exclusive }
import ../../rules/tiles { Tile }

with test_tabs

const moth = "Moth & Lantern"
const year = "Exclusive print, Apr 1, 2027 – Mar 31, 2028"

test "a deal's own counties are counted in its cell, and named in the panels" {
  var book = sample_with_moth_in(["Holt", "Cedar"])
  sign_in(edit book, "The Frugal Fork", "Harbor Herald", exclusive("2027-01-01", "2027-03-02"), [
    "Cove",
  ])
  tab = open_book(book)
  expect tab.is_visible("2 clashes to settle")
  expect tab.texts(css(".ending .only-in")) == ["Only in Cove County"]
  expect row_texts(tab, moth)[3..5]
    == ["Exclusive Apr ’27–Mar ’28 2 counties", "Non-excl. Dec ’26–Nov ’27"]
  expect tab.name_of(cell(moth, "Cedar Post")) == "{moth}, Cedar Post: Sold. {year}, 2 counties"

  for paper in ["Capital Courier", "Cedar Post"] {
    tab.click(cell(moth, paper))
    expect tab.texts(css(".obstacles .only-in")) == ["Only in Cedar and Holt counties"]
  }

  expect tab.texts(css(".deals .only-in")) == ["Only in Cedar and Holt counties"]
  tab.click("Delete {year}, only in Cedar and Holt counties")
  expect tab.is_visible("{year}, only in Cedar and Holt counties")
}

test "Contracts and its spreadsheet end with a deal's own counties, in alphabetical order" {
  var book = the_sample()
  names: List<Text> = ["Zapata", "DeKalb", "Évora", "de Baca", "Decatur"]
  for column, name in names { add_county_on(edit book, name, Tile { column, row: 9 }) }
  sign_in(edit book, moth, "Cedar Post", exclusive("2020-01-01", "2020-12-31"), names)
  tab = open_book(book)
  tab.click("Contracts")
  in_order = "de Baca; Decatur; DeKalb; Évora; Zapata"
  expect tab.texts(css(".contracts th")).last() == "Counties"
  expect tab.texts(css(".contracts tbody tr"))[0].ends_with("Ended {in_order}")
  tab.click("Download CSV")
  expect csv.rows(tab.downloads()[0].text(), ',').map(row => row[7..].join(","))
    == ["Counties", "{in_order}"] + List<Text>.filled(22, "")
}

fn tinted(tab: BrowserTab, tint: Str) -> Text { tab.texts(css(".panel .tile.{tint}")).join(" ") }

test "a cell's map has its deal's counties, and a neighbor's has just those in its way" {
  tab = open_book(sample_with_moth_in(["Cedar"]))
  tab.click(cell(moth, "Cedar Post"))
  expect (tinted(tab, "served"), tinted(tab, "left_out")) == ("Cedar", "Boone Dunn Holt")
  tab.click(cell(moth, "Capital Courier"))
  expect (tinted(tab, "waiting"), tinted(tab, "left_out")) == ("Grant Pike", "")
  expect not tab.has_text(css(".timeline"), "Cedar Post")
}

test "a map shows a clash only where both deals are, even in a county that the paper has dropped" {
  var book = the_sample()
  sign_in(edit book, moth, "Capital Courier", exclusive("2027-04-01", "2028-03-31"), ["Grant"])
  sign_in(edit book, "The Frugal Fork", "Cedar Post", exclusive("2027-04-01", ""), ["Dunn"])
  tab = open_book(book)
  click_each(tab, ["Edit Capital Courier", tile("Boone")])

  // The Beacon has Moth & Lantern in Boone too, but the Courier's deal doesn't go there.
  expect tinted(tab, "contested") == "Grant Pike"
  click_each(tab, ["Revert", "Edit Cedar Post", "Remove: Dunn", "Save paper"])
  tab.click(cell("The Frugal Fork", "Cedar Post"))
  expect (tinted(tab, "contested"), tinted(tab, "left_out")) == ("Dunn", "Boone Cedar Holt")
  expect tab.count(css(".bar.clash")) == 2
  tab.click("Counties")
  expect tab.texts(css(".whole-map .tile")).filter(text => text.contains("+"))
    == ["Dunn Elk Eagle + 1 deal"]
}

test "a county that only a deal names stays on the map, and its panel says which deal" {
  tab = open_book(sample_with_moth_in(["Cedar", "Holt"]))
  click_each(tab, ["Edit Cedar Post", "Remove: Cedar", "Save paper", "Counties", county("Boone")])

  expect tab.count(css(".naming")) == 0
  tab.click(county("Cedar"))
  expect tab.is_visible("None does.") and not tab.is_visible("Remove from the map")
  expect tab.texts(css(".naming li"))
    == ["{moth} at Cedar Post {year} Only in Cedar and Holt counties"]
  click_each(tab, [css(".naming .link"), css("[data-tip=Delete]"), "Delete deal", county("Cedar")])

  expect tab.is_visible("Remove from the map")
}

test "a merge goes by a deal's own counties, and puts the remaining one in them" {
  tab = open_book(sample_with_moth_in(["Cedar", "Holt"]))
  rename_county(tab, "Holt", "Grant")
  expect tab.texts(css(".merge li"))
    == ["{moth} Alder Beacon and Cedar Post Print in Grant County, Apr 1, 2027 – Mar 31, 2028"]
  tab.click("Merge")
  expect own_counties_in(stored_book(tab)) == ["{moth}, Cedar Post: Cedar Grant"]

  tab.click("Undo")
  rename_county(tab, "Cedar", "Holt")
  expect tab.is_visible("Starts no new clash.")
  click_each(tab, ["Merge", "Grid"])
  expect own_counties_in(stored_book(tab)) == ["{moth}, Cedar Post: Holt"]
  expect row_texts(tab, moth)[3] == "Exclusive Apr ’27–Mar ’28 1 county"
}

test "a reload and a backup keep a deal's own counties" {
  tab = open_book(sample_with_moth_in(["Cedar", "Holt"]))
  click_each(tab, ["Edit Cedar Post", "Remove: Cedar", "Save paper"])
  tab.reload()
  back_up_and_restore(tab)
  expect own_counties_in(stored_book(tab)) == ["{moth}, Cedar Post: Cedar Holt"]
  expect tab.is_visible("2 clashes to settle")
}

test "a backup whose deal names a county that it hasn't got, or none, is refused" {
  text = json.encode(sample_with_moth_in(["Cedar"]))
  for wrong in ["[3,999]", "[]"] {
    tab = open_tab("/", browser: wrong)
    open_backup(tab, text.replace(`"counties":[3]`, "\"counties\":{wrong}"))
    expect tab.is_visible("That file isn’t a backup from this page, so nothing was changed.")
    expect tab.stored(:local, "book") is none
  }
}

// The last version wrote this. The Star's exclusive reaches the Post's deal, and delays the Sun.
const older_backup = `{"counties":[[2,{"name":"Ash","tile":{"column":0,"row":0}}],[3,{"name":"Birch","tile":{"column":1,"row":0}}]],"features":[[1,{"name":"Moth","kind":"comic"}]],"papers":[[4,{"name":"Star","counties":[2,3]}],[6,{"name":"Post","counties":[3]}],[8,{"name":"Sun","counties":[2]}]],"deals":[[5,{"feature":1,"paper":4,"terms":{"first":"2027-01-01","last":"2027-12-31","media":"print","is_exclusive":true}}],[7,{"feature":1,"paper":6,"terms":{"first":"2027-06-01","last":"9999-12-31","media":"print","is_exclusive":false}}]],"next_id":10}`

test "an older book or backup has every deal following its paper, and the same clashes and openings" {
  from_backup = open_tab("/", browser: "other")
  open_backup(from_backup, older_backup)
  for tab in [from_backup, open_saved(older_backup)] {
    expect own_counties_in(stored_book(tab)).is_empty()
    expect tab.texts(css(".clashes li"))
      == ["Moth Star and Post Print in Birch County, Jun 1, 2027 – Dec 31, 2027"]
    expect row_texts(tab, "Moth")[2] == "Opens Jan 1, 2028"
  }
}
