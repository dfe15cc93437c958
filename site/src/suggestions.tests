// A paper gets only the counties that were typed, or picked from the suggestions.
import test_tabs { BrowserTab, css, open_tab, role }
import ./driving { begin_paper }

with test_tabs

const field = "Counties it serves"

fn chips(tab: BrowserTab) -> List<Text> { tab.texts(css(".county-field li")) }

fn enter(tab: BrowserTab, text: Str) {
  tab.type(field, text)
  tab.press("enter")
}

test "Enter takes what was typed, and a suggestion is taken only by the arrows or a click" {
  tab = open_tab("/")
  begin_paper(tab, "Sun")
  tab.paste(field, "Crawford, Greenlee, Jackson")
  tab.click("Save paper")
  begin_paper(tab, "Star")
  for name in ["Ford", "Lee", "Jack"] { enter(tab, name) }
  expect chips(tab) == ["Ford", "Lee", "Jack"]
  expect tab.texts(css(".new-counties"))
    == ["New to the map, so check the spelling: Ford, Lee, Jack"]

  for name in ["IL", "crawford county"] { enter(tab, name) }
  tab.type(field, "Green")
  for key in ["down", "enter"] { tab.press(key) }
  tab.type(field, "Jacks")
  tab.click(role(:option, "Jackson"))
  expect chips(tab) == ["Ford", "Lee", "Jack IL", "Crawford", "Greenlee", "Jackson"]
}
