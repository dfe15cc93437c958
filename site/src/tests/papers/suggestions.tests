// A paper gets only the counties that were typed, or picked from the suggestions.
import test_tabs { css, open_tab, role }
import ../driving { add_paper, begin_paper, chips, county_field, enter_counties, open_book }
import ../../rules/book { Book }

with test_tabs

test "Enter takes what was typed, and a suggestion is taken only by the arrows or a click" {
  tab = open_tab("/")
  add_paper(tab, "Sun", "Crawford, Greenlee, Jackson")
  begin_paper(tab, "Star")
  for name in ["Ford", "Lee", "Jack"] { enter_counties(tab, name) }
  expect chips(tab) == ["Ford", "Lee", "Jack"]
  expect tab.texts(css(".new-counties"))
    == ["New to the map, so check the spelling: Ford, Lee, Jack"]

  for name in ["IL", "crawford county"] { enter_counties(tab, name) }
  tab.type(county_field, "Green")
  for key in ["down", "enter"] { tab.press(key) }
  tab.type(county_field, "Jacks")
  tab.click(role(:option, "Jackson"))
  expect chips(tab) == ["Ford", "Lee", "Jack IL", "Crawford", "Greenlee", "Jackson"]
}

// Whatever may come between typing a name and ending it, short of choosing a suggestion.
type Meanwhile = nothing | hover | escape | arrow_and_retype

test "any part of a county's name is taken as it's typed, however that's ended" {
  set_time_limit(120s)
  meanwhile = Meanwhile.all[each(0..Meanwhile.all.size)]
  var book = Book()
  book.save_paper(none, "Sun", ["Elko", "Belknap"])
  tab = open_book(book)
  tab.click("Add a paper")
  for from in 0..4 {
    for to in from + 1..=4 {
      part = "Elko".bytes[from..to].utf8_lossy()
      for ending in ["enter", "tab", ","] {
        tab.type(county_field, part)
        expect tab.is_visible(role(:option, "Elko"))
        match meanwhile {
          :nothing => {}
          :hover => tab.hover(role(:option, "Elko"))
          :escape => tab.press("escape")
          :arrow_and_retype => for key in ["down", "x", "backspace"] { tab.press(key) }
        }

        tab.press(ending)
        expect chips(tab) == [part]
        tab.click("Revert")
      }
    }
  }
}
