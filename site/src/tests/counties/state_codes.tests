// Counties that are entered with their state's code.
import test_tabs { css, open_tab, role }
import ../driving {
  add_paper, begin_paper, county, county_field, editing, enter_counties, open_backup, open_book,
  rename_county, row_texts, sell, served, tile, type_deal,
}
import ../../rules/book { Book }

with test_tabs

test "two papers in one state clash only once they share a county" {
  tab = open_tab("/")
  add_paper(tab, "Chicago Sun", "Cook County, IL")
  begin_paper(tab, "Cairo Citizen")
  tab.type(county_field, "Alexander County, IL")
  tab.click("Save paper")
  expect tab.texts(css(".heading.paper small"))[8..] == ["1 county", "1 county"]
  sell(tab, "The Lesser Gulls", "Chicago Sun", "4/1/27 1y print exclusive")
  expect row_texts(tab, "The Lesser Gulls")[9] == "Available"

  tab.click("Edit Cairo Citizen")
  enter_counties(tab, "cook il")
  tab.click("Save paper")
  expect tab.texts(css(".heading.paper small"))[9] == "2 counties"
  expect row_texts(tab, "The Lesser Gulls")[9] == "Opens Apr 1, 2028 1 of 2 clear"
  type_deal(tab, "The Lesser Gulls", "Cairo Citizen", "4/1/27 1y print")
  expect tab.texts(css(".broken li")) == [
    "Clashes with Chicago Sun (exclusive print) Print in Cook County, IL, Apr 1, 2027 – Mar 31, 2028",
  ]
}

test "a name in two states is two counties, and neither is the one with no state" {
  tab = open_tab("/")
  begin_paper(tab, "Border News")
  tab.paste(county_field, "Lake County, IL; Lake County, IN")
  expect served(tab) == ["Lake IL", "Lake IN"]
  expect tab.texts(css(".new-counties"))
    == ["New to the map, so check the spelling: Lake IL, Lake IN. The book already has Lake."]
  tab.click("Save paper")
  expect row_texts(tab, "Overdue")[8] == "Available"
}

test "a code by itself is refused, and doesn't join a county that was there already" {
  tab = editing("Elk Eagle")
  enter_counties(tab, "IL")
  expect served(tab) == ["Dunn", "Elk", "Jasper", "Knox"] and not tab.is_visible("Save paper")
  expect tab.texts(css(".panel .problem"))
    == ["“IL” is a state’s code, so it has to come just after a county’s name, as in “Cook, IL”."]
}

test "a code is refused once something else has come after the county" {
  tab = editing("Elk Eagle")
  for step in ["Revert", tile("Iron"), "Remove: Knox"] {
    tab.type(county_field, "Cook,")
    tab.press("escape")  // The suggestions cover the map.
    expect tab.count(css(".panel .problem")) == 0
    tab.click(step)
    before = served(tab)
    enter_counties(tab, "in")
    expect served(tab) == before and tab.has_text(css(".panel .problem"), "“IN” is a state’s code")
  }
}

test "a stray code refuses all of a paste" {
  tab = editing("Elk Eagle")
  tab.paste(county_field, "Will, Cook, IL, IN, Pike")
  expect served(tab) == ["Dunn", "Elk", "Jasper", "Knox"]
  expect tab.has_text(css(".panel .problem"), "“IN” is a state’s code")
}

test "a code replaces a county that's being corrected, but not one that's typed again" {
  tab = editing("Elk Eagle")
  tab.type(county_field, ",")
  expect tab.value(county_field) == ""
  enter_counties(tab, "Dunn, WI")
  tab.click(css(".county-field button", text: "Knox"))
  for key in [",", "space", "I", "N", "enter"] { tab.press(key) }
  tab.type(county_field, "Elk")
  tab.paste(county_field, " County\tPA\nUnion")
  tab.type(county_field, "ot")
  tab.click(role(:option, "Otter"))
  expect served(tab) == ["Dunn", "Dunn WI", "Elk", "Elk PA", "Jasper", "Knox IN", "Otter", "Union"]
}

test "the warning names the book's counties of that name, in any state or none" {
  tab = open_tab("/")
  add_paper(tab, "Border News", "Lake IL, Cook IL, Red Lake MN")
  tab.click("Edit Elk Eagle")
  enter_counties(tab, "lake, oh")
  enter_counties(tab, "Cook")
  expect tab.texts(css(".new-counties")) == [
    "New to the map, so check the spelling: lake OH, Cook. The book already has Cook IL, Lake, and Lake IL.",
  ]
}

test "a county is renamed by the same rules" {
  tab = open_tab("/")
  tab.click("Counties")
  tab.click(county("Pike"))
  tab.type("County’s name", "il")
  expect tab.is_disabled("Rename")
    and tab.has_text(css(".panel .problem"), "“IL” is a state’s code")
  tab.type("County’s name", "Pike, Holt")
  expect tab.is_disabled("Rename") and tab.is_visible("That names more than one county.")
  tab.type("County’s name", "Lake County, il")
  tab.click("Rename")
  expect tab.value("County’s name") == "Lake IL"
  expect tab.texts(css(".panel h2")) == ["Lake County, IL"]

  rename_county(tab, "Holt", "lake, IL")
  expect tab.is_visible("Merge “Holt” into “Lake IL”?")
}

// The page wrote this before it knew about states. The Sun was given "Cook, IL", and the Star two
// spellings of one county.
const old_backup = `{"counties":[[2,{"name":"Cook","tile":{"column":0,"row":0}}],[3,{"name":"IL","tile":{"column":1,"row":0}}],[5,{"name":"Lake County IL","tile":{"column":0,"row":1}}],[6,{"name":"Lake IL","tile":{"column":-1,"row":1}}]],"features":[[1,{"name":"Moth","kind":"comic"}]],"papers":[[4,{"name":"Sun","counties":[2,3]}],[7,{"name":"Star","counties":[5,6]}]],"deals":[[8,{"feature":1,"paper":4,"terms":{"first":"2098-09-01","last":"9999-12-31","media":"print","is_exclusive":true}}]],"next_id":9}`

test "an old backup keeps its counties and dates, until they're changed by hand" {
  // A book that has never given out an id leaves the backup's as they are.
  tab = open_book(Book())
  open_backup(tab, old_backup)
  tab.click("Replace")
  expect row_texts(tab, "Moth")[0] == "Exclusive Sep 2098 onward"
  for paper in ["Sun", "Star"] {
    tab.click("Edit {paper}")
    tab.type("Paper’s name", "Daily {paper}")
    tab.click("Save paper")
  }

  tab.click("Your book")
  tab.click("Download a backup")
  expect tab.downloads()[0].text() == old_backup.replace(`"name":"S`, `"name":"Daily S`)
  tab.click("Done")

  tab.click("Edit Daily Sun")
  expect served(tab) == ["Cook", "IL"]
  tab.click(css(".county-field button", text: "IL"))
  tab.press("enter")
  enter_counties(tab, "Will, IL")
  expect served(tab) == ["Cook", "IL", "Will IL"]
  tab.click("Remove: IL")
  tab.click("Save paper")
  tab.click("Edit Daily Sun")
  expect served(tab) == ["Cook", "Will IL"]
}

// With so few names and states, they're often repeated. "IN" is also part of "Finch".
table Name | text: Str {
  lake     | "Lake"
  finch    | "Finch"
  la_salle | "La Salle"
  ohio     | "Ohio"
}

table State | code: Str {
  il        | "IL"
  indiana   | "IN"
  dc        | "DC"
}

table Link   | text: Str {
  space      | " "
  comma      | ", "
  bare_comma | ","
  worded     | " County "
  both       | " County, "
}

type Ending = comma | semicolon | enter

data Written { name: Name, state: State?, link: Link, is_lower_case: Bool, ending: Ending }
type Few = List<Written> where it.size <= 5

test "however counties are typed or pasted, the paper serves just those that were meant" (
  counties: Few,
  is_pasted: Bool,
) {
  set_time_limit(120s)
  var book = Book()
  book.save_paper(none, "Old", ["Finch", "Big Lake IL", "Ohio DC"])
  tab = open_book(book)
  tab.click("Counties")
  tab.click(county("Finch"))
  tab.click(css(".serving .link"))

  var meant = Set.of<Text>(["finch", "big lake il", "ohio dc"]), text = ""
  for it in counties {
    (spelling, name) = if it.state is some(state) {
      ("{it.name.text}{it.link.text}{state.code}", "{it.name.text} {state.code}")
    } else {
      ("{it.name.text}", "{it.name.text}")
    }

    meant.add(name.lower_ascii())
    text += if it.is_lower_case { spelling.lower_ascii() } else { spelling }
    match it.ending {
      :comma => text += ", "
      :semicolon => text += ";"
      :enter => if is_pasted { text += "\n" } else { enter_counties(tab, replace(edit text, "")) }
    }
  }

  if is_pasted { tab.paste(county_field, text) } else { tab.type(county_field, text) }
  expect served(tab).map(name => name.lower_ascii()).sorted() == meant.keys().sorted()
}

test "a code that's refused on the way to Save is still explained" {
  tab = editing("Elk Eagle")
  tab.type("Paper’s name", "Elk Echo")
  tab.type(county_field, "IL")
  tab.click("Save paper")
  expect tab.has_text(css(".toasts"), "“IL” is a state’s code")
  expect tab.texts(css(".heading.paper"))[4] == "Elk Echo 4 counties"
}
