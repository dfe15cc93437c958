// A deal's form keeps its ticks, and what another tab does to the deal or its counties meanwhile.
import json
import test_tabs { BrowserTab, css, open_tab }
import ../driving {
  cell, chips, click_each, open_book, own_counties_in, sample_with_moth_in, stored_book, tick,
  ticked, tile, type_deal,
}
import ../../rules/book { Book }

with test_tabs

const own = "Has its own counties"
const follows = "Follows the paper’s territory"
const save = css("dialog footer button:last-child")
const moth_at_post = cell("Moth & Lantern", "Cedar Post")

// Two tabs with the Post's Moth & Lantern deal open. With no counties, it follows the paper.
fn both_editing(counties: [Text]) -> (BrowserTab, BrowserTab) {
  tabs = (open_book(sample_with_moth_in(counties)), open_tab("/"))
  for target in [moth_at_post, css("[data-tip=Edit]")] {
    for tab in [tabs.0, tabs.1] { tab.click(target) }
  }

  tabs
}

fn saved(tab: BrowserTab) -> Text {
  own_counties_in(stored_book(tab)).join("").replace("Moth & Lantern, Cedar Post: ", "")
}

// Each word is a county to tick or untick, or else one of the two ways to have counties.
fn choose(tab: BrowserTab, words: Str) {
  for word in words.words() {
    match word {
      "own" => tab.click(own)
      "follow" => tab.click(follows)
      else => tick(tab, word)
    }
  }
}

test "each county ends up as the last tab to edit it left it" {
  set_time_limit(120s)
  for (first, here, there, expected) in [
    ("Cedar Holt", "", "Dunn Holt", "Cedar Dunn"),
    ("Cedar Holt", "", "follow", ""),
    ("", "", "own Boone", "Cedar Dunn Holt"),
    ("Cedar Holt", "Holt Boone", "", "Boone Cedar"),
    ("Cedar Holt", "Holt", "Dunn", "Cedar Dunn"),
    ("", "own Boone", "own Dunn", "Cedar Holt"),
    ("Cedar Holt", "Holt", "follow", "Cedar"),
    ("Cedar Holt", "follow", "Dunn", ""),
  ] {
    (tab, other) = both_editing(first.words().list().map(name => "{name}"))
    choose(tab, here)
    tab.type("Last day", "2030-01-31")
    choose(other, there)
    other.click(save)
    expect (here, there, ticked(tab)) == (here, there, "{expected}")
    tab.click(save)
    expect saved(tab) == expected
    for it in [tab, other] { it.close() }
  }
}

test "ticks that were set aside don't bring back a county that another tab has dropped" {
  (tab, other) = both_editing(["Cedar", "Holt"])
  choose(tab, "follow")
  choose(other, "Holt")
  other.click(save)
  choose(tab, "own")
  expect ticked(tab) == "Cedar"
}

fn change_elsewhere(tab: BrowserTab, change: fn(edit Book), is_heard: Bool = true) {
  var book = stored_book(tab)
  change(edit book)
  tab.store(:local, "book", json.encode(book), is_heard: is_heard)
}

fn redraw_post(edit book: Book, counties: [Text]) {
  book.save_paper(book.papers.keys()[3], "Cedar Post", counties)
}

fn merge(edit book: Book, gone: Str, into: Str) {
  book.merge_county(
    book.county_spelled(gone) else panic("no such county"),
    book.county_spelled(into) else panic("no such county"),
  )
}

test "a territory that's redrawn elsewhere changes no tick" {
  (tab, _) = both_editing([])
  choose(tab, "own Boone Dunn")
  change_elsewhere(tab, book => redraw_post(edit book, ["Boone", "Dunn", "Holt", "Grant"]))
  expect ticked(tab) == "Cedar Holt" and tab.is_visible("2 of 5 ticked")
  tab.click("Save deal")
  expect saved(tab) == "Cedar Holt"
}

test "a tick follows a merge, and the form says when its county has left the map" {
  (tab, _) = both_editing(["Cedar"])
  choose(tab, "Holt")
  change_elsewhere(tab, book => merge(edit book, "Holt", "Iron"))
  expect ticked(tab) == "Cedar Iron"
  expect tab.is_visible("The map no longer has Holt County, so check the ticks.")

  // Both papers with Dunn had Elk too by then, so nothing shows where Dunn went.
  choose(tab, "Dunn")
  change_elsewhere(tab, book => redraw_post(edit book, ["Boone", "Cedar", "Dunn", "Elk", "Iron"]))
  change_elsewhere(tab, book => merge(edit book, "Dunn", "Elk"), is_heard: false)
  tab.click(save)
  expect saved(tab) == "Cedar" and ticked(tab) == "Cedar Iron"
  expect tab.is_visible("The map no longer has Dunn County, so check the ticks.")
  tab.click(save)
  expect saved(tab) == "Cedar Iron"
}

test "a county that only a deal names is followed into another, by a deal's form and a paper's" {
  (tab, other) = both_editing(["Cedar", "Holt"])
  change_elsewhere(tab, book => redraw_post(edit book, ["Boone", "Dunn", "Holt"]))
  choose(tab, "Cedar")
  click_each(other, ["Cancel", "Edit Harbor Herald", tile("Cedar")])

  change_elsewhere(tab, book => merge(edit book, "Cedar", "Rush"))
  expect ticked(tab) == "Holt"
  expect chips(other).last() == "Rush"
}

test "a form and typed terms that name counties end quietly if another tab deletes their paper" {
  (tab, other) = both_editing(["Cedar", "Holt"])
  other.click("Cancel")
  type_deal(other, "Moth & Lantern", "Cedar Post", "1y except Boone")
  expect tab.count(css(".ticks")) == 1 and other.count(css(".reading")) == 1
  change_elsewhere(tab, book => book.remove_paper(book.papers.keys()[3]))
  expect tab.count(css(".ticks")) == 0 and other.count(css(".reading")) == 0
  expect tab.is_visible("1 clash to settle") and other.is_visible("1 clash to settle")
}
