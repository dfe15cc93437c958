// Saving a form changes what was edited in it, and keeps what another tab has saved meanwhile.
import test_tabs { BrowserTab, css, open_tab }
import ./driving { cell, row_texts }

with test_tabs

fn two_tabs(clicks: [Text]) -> (BrowserTab, BrowserTab) {
  (here, there) = (open_tab("/"), open_tab("/"))
  for target in clicks {
    here.click(target)
    there.click(target)
  }

  (here, there)
}

fn editing_a_deal() -> (BrowserTab, BrowserTab) {
  two_tabs([cell("The Frugal Fork", "Elk Eagle"), css("[data-tip=Edit]")])
}

test "renaming a paper keeps a county that another tab has given it, and so its clash" {
  (here, there) = two_tabs(["Edit Elk Eagle"])
  here.type("Paper’s name", "Elk Echo")
  there.click(css("button.tile", text: "Boone"))
  there.click("Save with 1 new clash")
  here.click("Save paper")
  expect there.texts(css(".heading.paper"))[4] == "Elk Echo 5 counties"
  expect there.is_visible("3 clashes to settle")
}

test "changing a deal's use keeps the renewal that another tab has saved" {
  (here, there) = editing_a_deal()
  there.type("Last day", "2035-01-31")
  there.click("Save deal")
  here.type("Use", "Print + online")
  here.click("Save deal")
  expect row_texts(there, "The Frugal Fork")[4] == "Exclusive Feb ’27–Jan ’35"
}

test "changing a feature's kind keeps the title that another tab has given it" {
  (here, there) = two_tabs(["Edit Captain Turnip"])
  there.type("Title", "Major Turnip")
  there.click("Save feature")
  here.type("Kind", "Column")
  here.click("Save feature")
  expect there.texts(css("tbody .heading"))[0] == "Major Turnip Column"
}
