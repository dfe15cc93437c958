// Saving a form changes what was edited in it, and keeps what another tab has saved meanwhile.
import test_tabs { BrowserTab, css, open_blank_tab, open_tab }
import ../driving { cell, row_texts, tile, toggle }
import ../../rules/helpers { exclusive }
import ../../rules/terms { Media, Terms }
import ../../wording { terms_text }

with test_tabs

fn two_tabs(clicks: [Text]) -> (BrowserTab, BrowserTab) {
  here = open_blank_tab()
  here.store(:local, "book", none)
  here.visit("/")
  there = open_tab("/")
  for target in clicks {
    here.click(target)
    there.click(target)
  }

  (here, there)
}

fn editing_a_deal() -> (BrowserTab, BrowserTab) {
  two_tabs([cell("The Frugal Fork", "Elk Eagle"), css("[data-tip=Edit]")])
}

test "renaming a paper keeps a county that another tab has given it, and so its clash" {
  (here, there) = two_tabs(["Edit Elk Eagle"])
  here.type("Paper’s name", "Elk Echo")
  toggle(there, "Boone")
  there.click("Save with 1 new clash")
  here.click("Save paper")
  expect there.texts(css(".heading.paper"))[4] == "Elk Echo 5 counties"
  expect there.is_visible("3 clashes to settle")
}

test "changing a deal's use keeps the renewal that another tab has saved" {
  (here, there) = editing_a_deal()
  there.type("Last day", "2035-01-31")
  there.click("Save deal")
  here.type("Use", "Print + online")
  here.click("Save deal")
  expect row_texts(there, "The Frugal Fork")[4] == "Exclusive Feb ’27–Jan ’35"
}

test "changing a feature's kind keeps the title that another tab has given it" {
  (here, there) = two_tabs(["Edit Captain Turnip"])
  there.type("Title", "Major Turnip")
  there.click("Save feature")
  here.type("Kind", "Column")
  here.click("Save feature")
  expect there.texts(css("tbody .heading"))[0] == "Major Turnip Column"
}

// Which tabs edit a field. Where both do, they give it different values if it has three.
type Editors = neither | here | there | both
type Tab = here | there

fn Editors.has(self, tab: Tab) -> Bool { self == :both or @name == tab.name }

// A field's first value, and what each tab would make it.
data Values { first: Text, here: Text, there: Text }

fn values(first: Str, here: Str, there: Str) -> Values { Values { first, here, there } }

// The other tab saves first, so this one's edit is the later.
fn Values.after(self, editors: Editors) -> Text {
  if editors.has(:here) { @here } else if editors.has(:there) { @there } else { @first }
}

fn edit_field(tabs: (BrowserTab, BrowserTab), label: Str, it: Values, editors: Editors) {
  if editors.has(:here) { tabs.0.type(label, it.here) }
  if editors.has(:there) { tabs.1.type(label, it.there) }
}

type Ending = kept | changed | removed

fn edit_a_deal(first_day: Editors, use: Editors, exclusivity: Editors, endings: (Ending, Ending)) {
  tabs = editing_a_deal()
  (starts, uses) =
    (values("2027-02-01", "2027-03-01", "2027-04-01"), values("Print", "Online", "Print + online"))
  edit_field(tabs, "First day", starts, first_day)
  edit_field(tabs, "Use", uses, use)
  var last = "2029-01-31"
  for (tab, which, ending, new_last) in [
    (tabs.1, Tab.there, endings.1, "2031-01-31"),
    (tabs.0, Tab.here, endings.0, "2030-01-31"),
  ] {
    if exclusivity.has(which) { tab.click("Exclusive in this paper’s counties") }
    if ending == :changed { tab.type("Last day", new_last) }
    if ending == :removed { tab.click("No end date") }
    if ending != :kept {
      last = if ending == :changed { new_last } else { "" }
    }
  }

  for tab in [tabs.1, tabs.0] { tab.click("Save deal") }
  media = Media.all.first_where(it => it.label == uses.after(use)) else panic("that's a use")
  terms = Terms {
    ..exclusive(starts.after(first_day), last, media: media),
    is_exclusive: exclusivity == :neither,
  }

  expect tabs.1.name_of(css("[data-tip=Edit]")) == "Edit {terms_text(terms)}"
  for tab in [tabs.0, tabs.1] { tab.close() }
}

// Each field gets every kind of editors, and the two tabs every pair of endings.
test "each of a deal's terms ends up as the last tab to edit it left it" {
  set_time_limit(120s)
  for n in 0..9 {
    endings = (Ending.all[n % 3], Ending.all[n / 3])
    edit_a_deal(Editors.all[n % 4], Editors.all[(n + 1) % 4], Editors.all[(n + 2) % 4], endings)
  }
}

test "so do a feature's title and kind" (title: Editors, kind: Editors) {
  tabs = two_tabs(["Edit Captain Turnip"])
  (titles, kinds) = (values("Captain Turnip", "Owl", "Wren"), values("Comic", "Column", "Column"))
  edit_field(tabs, "Title", titles, title)
  edit_field(tabs, "Kind", kinds, kind)
  for tab in [tabs.1, tabs.0] { tab.click("Save feature") }
  expect tabs.1.texts(css("tbody .heading"))[0] == "{titles.after(title)} {kinds.after(kind)}"
}

test "and so does a paper's name" {
  set_time_limit(120s)
  for name in Editors.all {
    tabs = two_tabs(["Edit Elk Eagle", tile("Iron")])
    tabs.0.click("Remove: Knox")
    names = values("Elk Eagle", "Elk Echo", "Elk Times")
    edit_field(tabs, "Paper’s name", names, name)
    for tab in [tabs.1, tabs.0] { tab.click("Save paper") }
    expect tabs.1.texts(css(".heading.paper"))[4] == "{names.after(name)} 4 counties"
    for tab in [tabs.0, tabs.1] { tab.close() }
  }
}
