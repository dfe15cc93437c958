// What becomes of changes that the browser had no room for, in one tab or two.
import json
import random
import test_tabs { BrowserTab, css, open_tab, role }
import ../driving {
  add_feature, click_each, legend, open_book, row_texts, sell, stored_book, type_deal,
}
import ../../rules/book { Book }

with test_tabs

const gulls = "The Lesser Gulls"
const from_2030 = "1/1/30 1y print exclusive"
const go_on = "Go on from the saved book…"

fn says_out_of_date(tab: BrowserTab) -> Bool { tab.has_text(css("body"), "is out of date") }

fn latest_backup(tab: BrowserTab) -> Book {
  json.try_decode<Book>(tab.downloads().last()?.text() else "") else panic("there's a backup")
}

// The first has a deal that wasn't saved, and there's room again.
fn two_tabs() -> (BrowserTab, BrowserTab) {
  (tab, other) = (open_tab("/"), open_tab("/"))
  tab.set_storage_full(true)
  sell(tab, "Overdue", "Elk Eagle", "1y print")
  tab.set_storage_full(false)
  (tab, other)
}

test "once another tab has saved, a tab with unsaved changes refuses more, and offers a backup" {
  (tab, other) = two_tabs()
  expect not says_out_of_date(tab) and tab.is_enabled("Undo")
  sell(other, gulls, "Cedar Post", from_2030)
  expect says_out_of_date(tab) and not says_out_of_date(other)

  saved = stored_book(other)
  sell(tab, gulls, "Alder Beacon", from_2030)
  expect tab.has_text(css(".toasts"), "nothing was changed")
  for key in ["escape", "ctrl+z"] { tab.press(key) }
  expect tab.is_disabled("Undo") and stored_book(tab) == saved

  tab.click("Download a backup")
  backup = latest_backup(tab)
  expect backup.deals.size == 23
  added = backup.deals.values()[22]
  expect (backup.features[added.feature].name, backup.papers[added.paper].name)
    == ("Overdue", "Elk Eagle")
}

test "going on from the saved book asks first, and then finds the clash that was missed" {
  (tab, other) = two_tabs()
  sell(other, gulls, "Cedar Post", from_2030)
  tab.click(go_on)
  expect tab.has_text(css("dialog"), "The unsaved changes in this tab will go.")
  tab.click("Cancel")
  expect says_out_of_date(tab) and row_texts(tab, "Overdue")[4] != "Available"

  click_each(tab, [go_on, "Discard and go on"])
  expect tab.count(css(".alert")) == 0 and tab.is_disabled("Undo")
  expect row_texts(tab, "Overdue")[4] == "Available"
  expect row_texts(tab, gulls)[3] == "Exclusive Jan ’30–Dec ’30"

  type_deal(tab, gulls, "Alder Beacon", from_2030)
  expect tab.has_text(css(".broken li"), "Print in Boone County")
  tab.click("Save with a clash")
  for reloads in [false, true] {
    for it in [tab, other] {
      if reloads { it.reload() }
      row = row_texts(it, gulls)
      expect row[0].starts_with("Clash") and row[3].starts_with("Clash")
    }
  }

  expect tab.browser_messages().is_empty()
}

test "a tab is out of date even if the other's change is what made room" {
  (tab, other) = two_tabs()
  click_each(other, ["Edit Stargazer", "Delete…", "Delete feature"])
  expect says_out_of_date(tab)
  sell(tab, gulls, "Alder Beacon", from_2030)
  expect row_texts(tab, gulls)[0] == "Available" and stored_book(tab).features.size == 8
}

test "a tab that's out of date can't undo or redo, even if the other has undone its change" {
  (tab, other) = (open_tab("/"), open_tab("/"))
  tab.set_storage_full(true)
  sell(tab, "Overdue", "Elk Eagle", "1y print")
  sell(tab, "Stargazer", "Harbor Herald", "1y print")
  tab.click("Undo")
  expect tab.is_enabled("Undo") and tab.is_enabled("Redo")
  tab.set_storage_full(false)
  sell(other, gulls, "Cedar Post", from_2030)
  other.click("Undo")

  expect says_out_of_date(tab) and tab.is_disabled("Undo") and tab.is_disabled("Redo")
  for key in ["ctrl+shift+z", "ctrl+z"] {
    tab.press_in("Your book", key)
    expect row_texts(tab, "Stargazer")[7].starts_with("Blocked")
    expect row_texts(tab, "Overdue")[4] == "Non-excl. Apr ’27–Mar ’28"
    expect stored_book(tab).deals.size == 22
  }
}

test "going on needs no room, and takes what the other tab saved while the question was open" {
  (tab, other) = two_tabs()
  sell(other, gulls, "Cedar Post", from_2030)
  tab.click(go_on)
  other.click("Undo")
  tab.set_storage_full(true)
  tab.click("Discard and go on")
  expect tab.count(css(".alert")) == 0 and stored_book(tab).deals.size == 22
  expect legend(tab) == legend(other)
}

test "a saved book that's erased or damaged meanwhile doesn't stop the next save" {
  is_erased = each(true, false)
  tab = open_book(Book())
  tab.set_storage_full(true)
  add_feature(tab, "Owl")
  tab.set_storage_full(false)
  tab.store(:local, "book", if is_erased { none } else { "\{" })
  add_feature(tab, "Wren")
  expect stored_book(tab).features.size == 2 and tab.count(css(".alert")) == 0
  expect tab.stored(:local, "book.unread") == if is_erased { none } else { "\{" }
}

const warning = "aren’t saved"

test "a warning stays in sight until the changes are saved, and Your book says the same" {
  set_time_limit(120s)
  tab = open_tab("/")
  tab.click("Your book")
  expect tab.has_text(css("dialog"), "22 deals are kept")
  tab.click("Done")
  tab.set_storage_full(true)
  sell(tab, "Overdue", "Elk Eagle", "1y print")
  if tab.is_visible("Dismiss") { tab.click("Dismiss") }
  sell(tab, "The Frugal Fork", "Alder Beacon", "1y print exclusive")
  for (width, height) in [(390, 700), (1366, 768)] {
    tab.resize(width, height)
    for section in ["Contracts", "Counties", "Grid"] {
      tab.click(role(:tab, section))
      expect tab.has_text(css(".alert"), warning) and not says_out_of_date(tab)
      expect tab.texts(css(".alert button")) == ["Download a backup"]
      expect not tab.overflows_horizontally(css("html"))
    }
  }

  // A phone's page scrolls as a whole.
  tab.resize(390, 700)
  click_each(tab, ["Close panel", css(".ending li:last-child button")])
  expect tab.bounding_box(css(".masthead")).y < -100.0 and tab.bounding_box(css(".alert")).y == 0.0

  tab.resize(1366, 768)
  tab.click("Your book")
  expect tab.has_text(css("dialog"), warning) and not tab.has_text(css("dialog"), "kept")
  tab.click(css("dialog button", text: "Download a backup"))
  expect latest_backup(tab).deals.size == 24
  tab.click("Done")

  tab.set_storage_full(false)
  sell(tab, "Stargazer", "Harbor Herald", "1y print")
  expect tab.count(css(".alert")) == 0
  tab.reload()
  expect stored_book(tab).deals.size == 25 and tab.browser_messages().is_empty()
}

type Side = left | right
type Act = add_feature | undo | redo | go_on | reload
data Step { side: Side, act: Act, has_room: Bool }

// A book, as its features' names and the number of ids that it has given out.
data Version { names: List<Text> = [], ids: Int = 0 }

// What one tab ought to have.
data Held {
  version: Version,
  is_unsaved: Bool = false,
  is_out_of_date: Bool = false,
  undone_to: List<List<Text>> = [],
  redone_to: List<List<Text>> = [],
}

data Model { saved: Version, tabs: List<Held> }

fn Model.save(edit self, step: Step) {
  (this, other) = (Int(step.side), 1 - Int(step.side))
  version = copy @tabs[this].version
  @tabs[this].is_unsaved = version != @saved and not step.has_room
  if version == @saved or not step.has_room { return }
  @saved = version
  @tabs[other] = if @tabs[other].is_unsaved {
    Held { version: @tabs[other].version, is_unsaved: true, is_out_of_date: true }
  } else {
    Held { version }
  }
}

fn Model.follow(edit self, step: Step, name: Text, tab: BrowserTab) {
  edit held = @tabs[Int(step.side)]
  match step.act {
    :add_feature => {
      add_feature(tab, name)
      if held.is_out_of_date { return tab.click("Cancel") }
      held.undone_to.push(copy held.version.names)
      held.redone_to.clear()
      held.version = Version { names: held.version.names + [name], ids: held.version.ids + 1 }
    }
    :undo => {
      tab.press_in("Your book", "ctrl+z")
      names = held.undone_to.pop() else return
      held.redone_to.push(replace(edit held.version.names, names))
    }
    :redo => {
      tab.press_in("Your book", "ctrl+shift+z")
      names = held.redone_to.pop() else return
      held.undone_to.push(replace(edit held.version.names, names))
    }
    :go_on => {
      if not held.is_out_of_date { return }
      click_each(tab, [go_on, "Discard and go on"])
      held = Held { version: @saved }
      return
    }
    :reload => {
      tab.reload()
      held = Held { version: @saved }
      return
    }
  }

  @save(step)
}

// A short list of steps would seldom reach an outdated tab, so these are long walks.
test "whichever saves fail, two tabs and the saved book agree with a model" {
  set_time_limit(120s)
  var chance = random.new(each(1, 2, 3, 4)), outdated_steps = 0
  tabs = [open_book(Book()), open_tab("/")]
  var model = Model { saved: Version {}, tabs: List.filled(2, Held { version: Version {} }) }
  acts = Act.all[..] + [Act.add_feature, :add_feature]
  for number in 0..60 {
    step = Step {
      side: Side.all[chance.below(2)],
      act: acts[chance.below(acts.size)],
      has_room: chance.below(2) == 0,
    }

    if model.tabs[Int(step.side)].is_out_of_date { outdated_steps += 1 }
    tab = tabs[Int(step.side)]
    tab.set_storage_full(not step.has_room)
    model.follow(step, "S{number}", tab)
    saved = stored_book(tab).features.map((_, it) => it.name)
    expect saved == model.saved.names
    for at, held in model.tabs {
      shown = tabs[at].texts(css("tbody .heading strong"))
      is_warned = tabs[at].count(css(".alert"), showing: warning) == 1
      expect shown == held.version.names
      expect (is_warned, says_out_of_date(tabs[at])) == (held.is_unsaved, held.is_out_of_date)

      // Whatever the model says, a tab with no warning shows what a reload would.
      expect is_warned or shown == saved
    }
  }

  expect outdated_steps > 0
}
