// Work that isn't saved yet is never dropped without a word.
import test_tabs { BrowserTab, css, open_tab }
import ../driving {
  cell, click_each, county, county_field, delete_paper, editing, sell_first_clear_term,
}

with test_tabs

fn with_unsaved_paper() -> BrowserTab {
  tab = editing("Elk Eagle")
  tab.paste(county_field, "Cook IL, Kane IL, Will IL")
  tab
}

test "a reload asks first while a paper is unsaved, and not once it's saved" {
  (unsaved, saved) = (with_unsaved_paper(), with_unsaved_paper())
  unsaved.reload()
  expect unsaved.browser_messages() == ["Leave site?"]
  saved.click("Save paper")
  saved.reload()
  expect saved.browser_messages() == ["Leave site?"]  // The two tabs share a browser.
}

test "a reload asks first while the browser has no room for a deal that the grid shows" {
  tab = open_tab("/")
  tab.set_storage_full(true)
  sell_first_clear_term(tab, "The Frugal Fork", "Alder Beacon")
  tab.reload()
  expect tab.browser_messages() == ["Leave site?"]
}

test "replacing the sample asks about an unsaved paper" {
  tab = with_unsaved_paper()
  click_each(tab, ["Your book", "Start empty", "Keep editing", "Done"])
  expect tab.is_visible("Remove: Will IL") and tab.stored(:local, "book") is none
}

// Everything that ends an edit, apart from its own Save and Revert.
type Exit =
  | close_panel
  | escape
  | cell
  | other_paper
  | new_paper
  | bundle
  | county
  | contract
  | delete_paper
  | start_empty
  | load_sample
  | open_backup
  | reload
  | deleted_elsewhere
  | replaced_elsewhere

fn Exit.follow(self, tab: BrowserTab) {
  match self {
    :close_panel => tab.click("Close panel")
    :escape => tab.press_in("Revert", "escape")
    :cell => tab.click(cell("Overdue", "Cedar Post"))
    :other_paper => tab.click("Edit Cedar Post")
    :new_paper => tab.click("Add a paper")
    :bundle => tab.click("Try a bundle")
    :county => click_each(tab, ["Counties", county("Alder")])
    :contract => click_each(tab, ["Contracts", "Open Overdue, Cedar Post"])
    :delete_paper => tab.click("Delete this paper")
    :start_empty => click_each(tab, ["Your book", "Start empty"])
    :load_sample => click_each(tab, ["Your book", "Load the sample"])
    :open_backup => {
      click_each(tab, ["Your book", "Download a backup"])
      tab.add_file("backup.json", "application/json", tab.downloads()[0].body)
      tab.type(css("input[type=file]"), "backup.json")
    }
    :reload => tab.reload()
    :deleted_elsewhere => delete_paper(open_tab("/"), "Elk Eagle")
    :replaced_elsewhere => open_tab("/").click("start your own")
  }
}

test "whatever would end an edit asks first, or says so if another tab has done it" (exit: Exit) {
  tab = with_unsaved_paper()
  exit.follow(tab)
  match exit {
    :reload => expect tab.browser_messages() == ["Leave site?"]
    :deleted_elsewhere | :replaced_elsewhere =>
      expect tab.has_text(css("body"), "Another tab has removed the paper that you were editing.")
    else => {
      tab.click(if exit == :delete_paper { "Cancel" } else { "Keep editing" })
      expect tab.count(css(".county-field li")) == 7
    }
  }
}

test "an edit that this tab ends isn't blamed on another" (deletes: Bool) {
  tab = with_unsaved_paper()
  (if deletes { Exit.delete_paper } else { Exit.start_empty }).follow(tab)
  tab.click(if deletes { "Delete paper" } else { "Discard" })
  expect tab.texts(css(".toasts"))
    == [if deletes { "Elk Eagle deleted. ×" } else { "Started an empty book. ×" }]
}
