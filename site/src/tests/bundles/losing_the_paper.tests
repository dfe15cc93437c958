// A bundle is signed only for the paper that it was ticked for.
import json
import test_tabs { BrowserTab, css, open_tab, role }
import ../driving { add_feature, add_paper, cell, click_each, delete_paper, open_book, stored_book }
import ../../rules/book { Book, Feature }

with test_tabs

// The numbers of ticks and of Sign buttons.
fn ticks_and_buttons(tab: BrowserTab) -> (Int, Int) {
  (tab.count(css(".checklist input:checked")), tab.count(css(".panel button"), showing: "Sign"))
}

fn says_paper_has_gone(tab: BrowserTab) -> Bool {
  tab.has_text(css("body"), "The bundle’s paper has gone")
}

test "a bundle's ticks are cleared when another tab deletes its paper, and the page says why" {
  (tab, other) = (open_tab("/"), open_tab("/"))
  tab.click("Try a bundle")
  tab.type("Sell to", "Elk Eagle")
  tab.click(role(:checkbox, "Small Change"))
  before = tab.texts(css(".panel-footer"))
  delete_paper(other, "Harbor Herald")
  expect ticks_and_buttons(tab) == (1, 1) and tab.texts(css(".panel-footer")) == before
  expect not says_paper_has_gone(tab)
  delete_paper(other, "Elk Eagle")
  expect ticks_and_buttons(tab) == (0, 0) and says_paper_has_gone(tab)
}

test "ticks for the paper that Sell to began with go when that's deleted" {
  tab = open_tab("/")
  click_each(tab, ["Try a bundle", role(:checkbox, "Overdue")])
  delete_paper(tab, "Alder Beacon")
  tab.click("Try a bundle")
  expect ticks_and_buttons(tab) == (0, 0) and not says_paper_has_gone(tab)
}

// What may happen to the book while a bundle is ticked for the Sun, and whether the Sun stays.
table Upset                   | stays: Bool {
  deleted_elsewhere           | false
  deleted_and_restored        | false
  deletion_missed             | false
  all_deleted                 | false
  addition_undone             | false
  deletion_redone             | false
  replaced                    | false
  replaced_elsewhere          | false
  gone_on_to_its_deletion     | false
  gone_on_to_its_id_reused    | false
  gone_on_to_a_feature_reused | true
  earlier_paper_restored      | true
  other_paper_deleted         | true
}

// Leaves the Sun as the first paper, in a book that began with just Moth and the Post.
fn Upset.prepare(self, tab: BrowserTab) {
  if self != :earlier_paper_restored { delete_paper(tab, "Post") }
  tab.set_storage_full(self == :gone_on_to_its_id_reused)
  add_paper(tab, "Sun", "Ash,")
  tab.set_storage_full(self is :gone_on_to_its_deletion | :gone_on_to_a_feature_reused)
  match self {
    :deleted_elsewhere | :deletion_missed | :other_paper_deleted => add_paper(tab, "Star", "Ash,")
    :earlier_paper_restored => delete_paper(tab, "Post")
    :deletion_redone => {
      delete_paper(tab, "Sun")
      tab.click("Undo")
    }
    :gone_on_to_its_deletion | :gone_on_to_a_feature_reused => add_feature(tab, "Owl")
    else => {}
  }

  tab.set_storage_full(false)
}

fn Upset.follow(self, tab: BrowserTab, other: BrowserTab) {
  match self {
    :deleted_elsewhere | :all_deleted | :gone_on_to_its_deletion => delete_paper(other, "Sun")
    :deleted_and_restored => {
      delete_paper(other, "Sun")
      other.click("Undo")
    }
    :deletion_missed => {
      var book = stored_book(tab)
      book.remove_paper(book.papers.keys()[0])
      tab.store(:local, "book", json.encode(book), is_heard: false)
      tab.click(css(".panel-footer button"))
    }
    :addition_undone | :earlier_paper_restored => tab.click("Undo")
    :deletion_redone => tab.click("Redo")
    :replaced => click_each(tab, ["Your book", "Load the sample", "Replace"])
    :replaced_elsewhere => click_each(other, ["Your book", "Load the sample", "Replace"])
    :gone_on_to_its_id_reused => add_paper(other, "Star", "Ash,")
    :gone_on_to_a_feature_reused => add_feature(other, "Wren")
    :other_paper_deleted => delete_paper(other, "Star")
  }

  go_on = "Go on from the saved book…"
  if tab.is_visible(go_on) { click_each(tab, [go_on, "Discard and go on"]) }
}

test "whatever happens to the book, a bundle is signed for its own paper or not at all" {
  set_time_limit(120s)
  (upset, is_chosen) = (Upset.all[each(0..Upset.all.size)], each(false, true))
  var book = Book()
  book.add_feature(Feature { name: "Moth", kind: :comic })
  book.save_paper(none, "Post", ["Ash"])
  (tab, other) = (open_book(book), open_tab("/"))
  upset.prepare(tab)
  if is_chosen { tab.click(cell("Moth", "Sun")) }
  tab.click("Try a bundle")
  if not is_chosen { tab.click(role(:checkbox, "Moth")) }
  if upset == :gone_on_to_a_feature_reused { tab.click(role(:checkbox, "Owl")) }

  upset.follow(tab, other)
  expect (upset, says_paper_has_gone(tab)) == (upset, not upset.stays)
  if tab.is_enabled("Try a bundle") { tab.click("Try a bundle") }
  expect (upset, ticks_and_buttons(tab)) == (upset, if upset.stays { (1, 1) } else { (0, 0) })
  if not upset.stays { return }
  tab.click(css(".panel-footer button"))
  saved = stored_book(tab)
  expect saved.deals.map(
    (_, it) => "{saved.features[it.feature].name}, {saved.papers[it.paper].name}"
  ) == ["Moth, Sun"]
}
