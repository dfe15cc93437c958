// A bundle is signed only for the paper that it was ticked for.
import test_tabs { BrowserTab, css, open_tab, role }

with test_tabs

fn click_each(tab: BrowserTab, targets: [Text]) {
  for target in targets { tab.click(target) }
}

fn delete_paper(tab: BrowserTab, name: Str) {
  click_each(tab, ["Edit {name}", "Delete this paper", "Delete paper"])
}

// The numbers of ticks and of Sign buttons.
fn ticks_and_buttons(tab: BrowserTab) -> (Int, Int) {
  (tab.count(css(".checklist input:checked")), tab.count(css(".panel button"), showing: "Sign"))
}

fn says_paper_has_gone(tab: BrowserTab) -> Bool {
  tab.has_text(css("body"), "The bundle’s paper has gone")
}

test "a bundle's ticks are cleared when another tab deletes its paper, and the page says why" {
  (tab, other) = (open_tab("/"), open_tab("/"))
  tab.click("Try a bundle")
  tab.type("Sell to", "Elk Eagle")
  tab.click(role(:checkbox, "Small Change"))
  before = tab.texts(css(".panel-footer"))
  delete_paper(other, "Harbor Herald")
  expect ticks_and_buttons(tab) == (1, 1) and tab.texts(css(".panel-footer")) == before
  expect not says_paper_has_gone(tab)
  delete_paper(other, "Elk Eagle")
  expect ticks_and_buttons(tab) == (0, 0) and says_paper_has_gone(tab)
}

test "ticks for the paper that Sell to began with go when that's deleted" {
  tab = open_tab("/")
  click_each(tab, ["Try a bundle", role(:checkbox, "Overdue")])
  delete_paper(tab, "Alder Beacon")
  tab.click("Try a bundle")
  expect ticks_and_buttons(tab) == (0, 0) and not says_paper_has_gone(tab)
}
