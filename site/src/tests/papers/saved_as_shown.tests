// The territory that's saved is the one that's shown, whatever happens while it's being edited.
import json
import test_tabs { BrowserTab, css, open_tab }
import ../../rules/county_index { CountyIndex }
import ../driving {
  begin_paper, chips, county_field, editing, open_backup, open_book, rename_county, served,
  stored_book, tile, toggle,
}
import ../../rules/book { Book }

with test_tabs

// The counties of the open paper. Its chips and its map have to agree on them.
fn shown(tab: BrowserTab) -> List<Text> {
  expect served(tab) == chips(tab).sorted()
  served(tab)
}

fn stored(tab: BrowserTab, name: Str) -> List<Text> {
  book = stored_book(tab)
  paper = book.papers.values().first_where(it => it.name == name) else panic("no such paper")
  paper.counties.map(id => book.counties[id].name).sorted()
}

fn rename_elsewhere(from: Str, to: Str, browser: Str = "tab") -> BrowserTab {
  other = open_tab("/", browser: browser)
  rename_county(other, from, to)
  other
}

test "a county that another tab renames stays in an unsaved territory, and isn't added again" {
  tab = editing("Elk Eagle")
  toggle(tab, "Boone")
  _ = rename_elsewhere("Boone", "Bourne")
  _ = rename_elsewhere("Knox", "KNOX")
  expect shown(tab) == ["Bourne", "Dunn", "Elk", "Jasper", "KNOX"]
  tab.click("Save with 1 new clash")
  expect stored(tab, "Elk Eagle") == ["Bourne", "Dunn", "Elk", "Jasper", "KNOX"]
  expect stored_book(tab).counties.size == 27
}

test "a new county that another tab adds first is shown under that tab's spelling" {
  (tab, other) = (editing("Elk Eagle"), editing("Harbor Herald"))
  tab.type(county_field, "st clair,")
  other.type(county_field, "St. Clair,")
  other.click("Save paper")
  expect shown(tab) == ["Dunn", "Elk", "Jasper", "Knox", "St. Clair"]
  expect tab.count(css(".new-counties")) == 0
}

test "a tab that has missed a change shows it, and saves only when it's asked again" {
  tab = editing("Elk Eagle")
  toggle(tab, "Iron")
  other = rename_elsewhere("Knox", "Nox", browser: "other")
  tab.store(:local, "book", other.stored(:local, "book"), is_heard: false)
  tab.click("Save paper")
  expect stored(tab, "Elk Eagle") == ["Dunn", "Elk", "Jasper", "Nox"]
  expect shown(tab) == ["Dunn", "Elk", "Iron", "Jasper", "Nox"]
  expect tab.has_text(css(".toasts"), "Another tab has just changed the book")
  tab.click("Save paper")
  expect stored(tab, "Elk Eagle") == ["Dunn", "Elk", "Iron", "Jasper", "Nox"]
}

test "a county that Undo has taken away doesn't come back with the next one that's typed" {
  tab = editing("Elk Eagle")
  toggle(tab, "Iron")
  tab.click("Save paper")
  tab.click("Edit Elk Eagle")
  tab.type(county_field, "Iron,")
  tab.click("Undo")
  tab.type(county_field, "Rush,")
  expect shown(tab) == ["Dunn", "Elk", "Jasper", "Knox", "Rush"]
}

test "an edit that ended with its paper doesn't come back with it" {
  (tab, other) = (editing("Elk Eagle"), editing("Elk Eagle"))
  toggle(tab, "Iron")
  other.click("Delete this paper")
  other.click("Delete paper")
  expect tab.is_visible("2 clashes to settle")
  other.click("Undo")
  expect not tab.is_visible("Save paper")
}

test "a correction ends if another tab renames its county" {
  tab = editing("Elk Eagle")
  tab.click(css(".county-field button", text: "Knox"))
  other = rename_elsewhere("Knox", "Nox", browser: "other")
  tab.store(:local, "book", other.stored(:local, "book"))
  expect tab.value(county_field) == "" and shown(tab) == ["Dunn", "Elk", "Jasper", "Nox"]
}

test "an unsaved territory keeps its names if another tab opens another book" {
  tab = open_tab("/")
  begin_paper(tab, "Sun")
  toggle(tab, "Alder")
  var another = Book()
  another.save_paper(none, "Star", ["Cook"])
  open_backup(open_tab("/"), json.encode(another))
  expect shown(tab) == ["Alder"]
  tab.click("Save paper")
  expect (stored(tab, "Sun"), stored(tab, "Star")) == (["Alder"], ["Cook"])
}

test "a click on a county does what the map offered, although leaving the field has done it too" {
  tab = editing("Elk Eagle")
  tab.type(county_field, "Iron")
  tab.press("escape")
  toggle(tab, "Iron")
  expect shown(tab) == ["Dunn", "Elk", "Iron", "Jasper", "Knox"]

  tab.click(css(".county-field button", text: "Knox"))
  tab.type(county_field, "Zephyr")
  toggle(tab, "Knox")
  expect shown(tab) == ["Dunn", "Elk", "Iron", "Jasper", "Zephyr"]
}

test "the map follows the field, even if a press was never released" {
  tab = editing("Elk Eagle")
  tab.point_at(county_field, 5.0, 5.0)
  tab.pointer_down()
  for key in ["I", "r", "o", "n", ","] { tab.press(key) }
  expect shown(tab) == ["Dunn", "Elk", "Iron", "Jasper", "Knox"]
}

test "the map is held no longer than a press, however that ends" {
  set_time_limit(120s)
  for ending in ["mouseup", "mouseleave", "contextmenu", "dragstart"] {
    tab = editing("Elk Eagle")
    tab.type(county_field, "Iron")
    tab.press("escape")
    tab.point_at(css(".panel .legend"), 5.0, 5.0)
    tab.pointer_down()
    expect tab.is_visible("Remove: Iron") and tab.attribute(tile("Iron"), "aria-pressed") == "false"
    tab.fire_event(css(".panel section:has(.county-field)"), ending)
    expect shown(tab) == ["Dunn", "Elk", "Iron", "Jasper", "Knox"]
    tab.close()
  }
}

test "a county that's entered on the way to Save isn't saved with a clash that wasn't shown" {
  tab = editing("Elk Eagle")
  toggle(tab, "Iron")
  tab.type(county_field, "Boone")
  tab.press("escape")
  tab.click("Save paper")
  expect tab.stored(:local, "book") is none and tab.has_text(css(".toasts"), "starts a clash")
  tab.click("Save with 1 new clash")
  expect stored(tab, "Elk Eagle") == ["Boone", "Dunn", "Elk", "Iron", "Jasper", "Knox"]
}

// The book begins with the first three, and no name is part of another.
type County = ash | birch | cedar | dogwood
type Client = star | post

type Click = map(County) | drop(County) | revert | save | undo | switch_paper | keep_editing

type Step =
  | enter(County)
  | correct(County, to: County)
  | click(Click, left_in_field: County?)
  | toggle_elsewhere(Client, County)
  | respell_elsewhere(County)

// What the page ought to have, with no names or ids to get wrong.
data Model {
  saved: List<Set<County>> = [Set.of([County.ash, :birch]), Set.of([County.birch, :cedar])],
  open: Client = :star,
  edited: Set<County>? = none,
  history: List<List<Set<County>>> = [],
  respelled: Set<County> = Set(),
}

fn Model.territory(self) -> Set<County> { @edited else @saved[Int(@open)] }

fn Model.serve(edit self, county: County, is_served: Bool) {
  var next = @territory()
  if is_served { _ = next.add(county) } else { _ = next.swap_remove(county) }
  @edited = if next == @saved[Int(@open)] { none } else { next }
}

fn Model.name(self, county: County) -> Text {
  if @respelled.has(county) { "new {county.name}" } else { "{county.name}" }
}

fn Model.names(self, counties: Set<County>) -> List<Text> {
  counties.keys().map(county => @name(county)).sorted()
}

fn Model.can_click(self, click: Click, tab: BrowserTab) -> Bool {
  match click {
    :map(county) => tab.count(tile(@name(county))) == 1
    :drop(county) => @territory().has(county)
    :revert | :keep_editing => @edited is not none
    :save => @edited is some(counties) and not counties.is_empty()
    :undo => @edited is none and not @history.is_empty()
    :switch_paper => true
  }
}

fn Model.click(edit self, click: Click, left: County?, tab: BrowserTab) {
  before = copy @territory()
  if left is some(county) {
    tab.type(county_field, @name(county))
    tab.press("escape")  // The suggestions would cover the map.
    @serve(county, true)
  }

  other: Client = if @open == :star { :post } else { :star }
  match click {
    :map(county) => {
      toggle(tab, @name(county))
      @serve(county, not before.has(county))
    }
    :drop(county) => {
      tab.click("Remove: {@name(county)}")
      @serve(county, false)
    }
    :revert => {
      tab.click("Revert")
      @edited = none
    }
    :save => {
      tab.click("Save paper")
      if @edited.take() is some(counties) {
        @history.push(copy @saved)
        @saved[Int(@open)] = counties
      }

      tab.click("Edit {@open.name}")
    }
    :undo => {
      tab.click("Undo")
      if @edited is none {
        @saved = @history.pop() else panic("there's a change to undo")
      }
    }
    :switch_paper => {
      tab.click("Edit {other.name}")
      if @edited.take() is not none { tab.click("Discard") }
      @open = other
    }
    :keep_editing => {
      tab.click("Edit {other.name}")
      if @edited is none { @open = other } else { tab.click("Keep editing") }
    }
  }
}

// Saves a change as another tab would, which ends this one's history.
fn Model.write(edit self, book: Book, tab: BrowserTab) {
  tab.store(:local, "book", json.encode(book))
  @history.clear()
  if @edited == @saved[Int(@open)] { @edited = none }
}

fn Model.follow(edit self, step: Step, tab: BrowserTab) {
  var book = stored_book(tab)
  match step {
    :enter(county) => {
      tab.type(county_field, "{@name(county)} County,")
      @serve(county, true)
    }
    :correct(county, to) => if @territory().has(county) {
      tab.click(css(".county-field button", text: @name(county)))
      tab.type(county_field, @name(to))
      tab.press("enter")
      @serve(county, false)
      @serve(to, true)
    }
    :click(click, left) => if @can_click(click, tab) { @click(click, left, tab) }
    :toggle_elsewhere(paper, county) => {
      edit counties = @saved[Int(paper)]
      if not counties.add(county) {
        if counties.size == 1 { return }
        _ = counties.swap_remove(county)
      }

      // An unsaved edit takes it up, so that saving that won't take it back.
      if paper == @open { @serve(county, @saved[Int(paper)].has(county)) }
      book.save_paper(book.papers.keys()[Int(paper)], paper.name, @names(@saved[Int(paper)]))
      @write(book, tab)
    }
    :respell_elsewhere(county) => if CountyIndex(book.counties).named(@name(county)) is some(id) {
      if not @respelled.add(county) { _ = @respelled.swap_remove(county) }
      book.rename_county(id, @name(county))
      @write(book, tab)
    }
  }
}

type Steps = List<Step> where it.size <= 10

test "whatever is done here or in another tab, the territories shown and saved agree with a model" (
  steps: Steps,
) {
  set_time_limit(120s)
  var model = Model {}, book = Book()
  for paper in Client.all {
    book.save_paper(none, paper.name, model.names(model.saved[Int(paper)]))
  }

  tab = open_book(book)
  tab.click("Edit star")

  // Saving at the end shows up anything that's been kept out of sight.
  for step in steps + [Step.click(:save, none)] {
    model.follow(step, tab)
    expect shown(tab) == model.names(model.territory())
    expect tab.is_visible("Revert") == (model.edited is not none)
    for paper in Client.all {
      expect stored(tab, paper.name) == model.names(model.saved[Int(paper)])
    }
  }
}
