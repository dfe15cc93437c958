// Trying a bundle of features in one paper, and signing it.
import json
import test_tabs { BrowserTab, css, open_blank_tab, open_tab, role }
import ../driving { cell, click_each, is_marked, own_counties_in, row_texts, stored_book }
import ../../rules/book { Book, Deal, Feature }
import ../../rules/helpers { exclusive }

with test_tabs

fn trying(paper: Str, features: [Str]) -> BrowserTab {
  tab = open_tab("/")
  tab.click("Try a bundle")
  tab.type("Sell to", paper)
  for feature in features { tab.click(role(:checkbox, feature)) }
  tab
}

test "a bundle lists just the promises that it would break" {
  tab = trying("Union Dispatch", ["Captain Turnip", "Pickle Street", "The Frugal Fork"])
  expect tab.texts(css(".broken li")) == [
    "Captain Turnip at Capital Courier Print in Union County, Apr 1, 2027 – Dec 31, 2027",
    "Captain Turnip at Harbor Herald Print in Vale County, Apr 1, 2027 – Mar 31, 2028",
    "Pickle Street at Capital Courier Print in Union County, Apr 1, 2027 – Aug 31, 2027",
  ]
  expect is_marked(tab, "Captain Turnip", "Harbor Herald", "related")
    and tab.count(css(".related")) == 3

  // A look at one of those promises doesn't lose the bundle.
  tab.click(css(".broken button", text: "Harbor Herald"))
  tab.click("Try a bundle")
  tab.click("Leave those features out")
  expect tab.count(css(".broken")) == 0 and tab.is_enabled("Sign 1 deal from Apr 1, 2027")
}

test "a bundle that's signed at its opening adds no clash, and is undone in one step" {
  tab = trying("Cedar Post", ["Captain Turnip", "Pickle Street"])
  tab.click("Sign 2 deals from Jan 1, 2029")
  for feature in ["Captain Turnip", "Pickle Street"] {
    expect row_texts(tab, feature)[3] == "Exclusive Jan ’29–Dec ’29"
  }

  // The ticks are cleared, so a second click can't sign it twice.
  expect tab.count(css(".panel-footer")) == 0
  tab.click("Undo")
  expect row_texts(tab, "Captain Turnip")[3] == "Opens Jan 1, 2028 3 of 4 clear"
    and tab.is_disabled("Undo")
}

test "the checklist gives each feature's own verdict at that paper, even one that it has" {
  tab = trying("Union Dispatch", [])
  expect tab.texts(css(".checklist > div"))[5..] == [
    "Ask Aunt Vera Available",
    "Small Change has a deal Opens Dec 1, 2027",
    "Stargazer has a deal Blocked",
    "The Frugal Fork Available",
  ]
}

test "a blocked bundle offers no date, but can be signed anyway" {
  tab = trying("Cedar Post", ["Moth & Lantern", "The Lesser Gulls"])
  expect tab.texts(css(".verdict"))
    == ["Blocked Clear in 2 counties No start date is clear for the whole bundle."]
  tab.click("Sign anyway")
  tab.click("Close panel")
  expect tab.is_visible("4 clashes to settle")
}

test "a bundle can be signed in just the counties that are clear for all of it, with one Undo" {
  tab = trying("Union Dispatch", ["Captain Turnip", "Overdue"])
  expect tab.texts(css(".verdict strong")) == ["Blocked"]
  expect tab.texts(css(".clear-counties span"))
    == ["Exclusive print, Apr 1, 2027 – Mar 31, 2028, is clear in Amity and Teller counties."]
  click_each(tab, ["Sign 2 deals just there", "Close panel"])
  expect own_counties_in(stored_book(tab))
    == ["Captain Turnip, Union Dispatch: Amity Teller", "Overdue, Union Dispatch: Amity Teller"]
  expect stored_book(tab).deals.values()[22..].map(deal => deal.terms)
    == List.filled(2, exclusive("2027-04-01", "2028-03-31"))
  expect tab.is_visible("2 clashes to settle")
  tab.click("Undo")
  expect stored_book(tab).deals.size == 22 and tab.is_disabled("Undo")
}

test "with no county clear, or all of them, a bundle is only for the whole territory" {
  tab = trying("Alder Beacon", ["Moth & Lantern"])
  expect tab.count(css(".clear-counties")) == 0
  expect tab.texts(css(".verdict")) == ["Blocked No start date is clear for the whole bundle."]
  for feature in ["Moth & Lantern", "The Frugal Fork"] { tab.click(role(:checkbox, feature)) }
  expect tab.texts(css(".clear-counties strong")) == ["Clear in 4 of 4 counties"]
  expect tab.count(css(".clear-counties button")) == 0
  tab.click("Sign 1 deal from Apr 1, 2027")
  expect stored_book(tab).deals.size == 23 and own_counties_in(stored_book(tab)).is_empty()
}

test "a bundle starts from the open cell, follows clicks in the grid, and follows the offer" {
  tab = open_tab("/")
  tab.click(cell("Overdue", "Capital Courier"))
  tab.click("Try a bundle")
  tab.click(cell("The Lesser Gulls", "Elk Eagle"))
  expect tab.is_checked(role(:checkbox, "Overdue"))
    and tab.is_visible("Sign 2 deals from Apr 1, 2027")
  tab.click("Online")
  expect tab.texts(css(".broken li"))
    == ["Overdue at Cedar Post Online in Dunn County, Apr 1, 2027 – Sep 30, 2027"]
  tab.click(cell("Overdue", "Elk Eagle"))
  expect tab.is_visible("Sign 1 deal from Apr 1, 2027")
}

// Whether all of something is in the window, below the panel's top and above its footer.
fn is_in_sight(tab: BrowserTab, target: Str) -> Bool {
  box = tab.bounding_box(target)
  box.y >= tab.bounding_box(css(".panel")).y
    and box.y + box.height <= tab.bounding_box(css(".panel-footer")).y
}

test "a laptop shows how many promises a bundle would break, and all of the first" {
  tab = open_tab("/")
  tab.resize(1366, 768)
  tab.click("Try a bundle")
  tab.type("Sell to", "Union Dispatch")
  for feature in ["Captain Turnip", "Pickle Street"] { tab.click(role(:checkbox, feature)) }
  expect tab.texts(css(".broken h3, .broken li:first-child")) == [
    "It would break 3 promises",
    "Captain Turnip at Capital Courier Print in Union County, Apr 1, 2027 – Dec 31, 2027",
  ]
  expect is_in_sight(tab, css(".broken h3"))
  expect is_in_sight(tab, css(".broken li:first-child"))
}

test "the clear counties can be brought into sight from under many broken promises" {
  tab = trying("Union Dispatch", ["Captain Turnip", "Overdue", "Pickle Street", "The Lesser Gulls"])
  tab.resize(1366, 650)
  expect not is_in_sight(tab, css(".clear-counties"))
  tab.click("Clear in 2 counties")
  expect is_in_sight(tab, css(".clear-counties"))
}

// The Post shares six counties with the Tribune, which has every feature exclusively.
fn crowded_book(feature_count: Int) -> Book {
  var made = Book()
  counties: List<Text> = ["Cook IL", "DuPage IL", "Kane IL", "Lake IL", "McHenry IL", "Will IL"]
  made.save_paper(none, "Post", counties)
  paper = made.save_paper(none, "The Greater Chicagoland Tribune and Daily Advertiser", counties)
  for n in 1..=feature_count {
    feature = made.add_feature(Feature { name: "Strip {n}", kind: :comic })
    made.sign(Deal { feature, paper, terms: exclusive("2027-01-01", "2027-12-31") })
  }

  made
}

test "the answer stays in sight wherever in the checklist one ticks, and the boxes stay put" {
  set_time_limit(120s)
  for feature_count in [3, 9, 60] {
    // The shortest is what a browser's own bars leave of a laptop's screen.
    for (width, height) in [(1366, 768), (1366, 650), (1920, 1080)] {
      tab = open_blank_tab()
      tab.resize(width, height)
      tab.store(:local, "book", json.encode(crowded_book(feature_count)))
      tab.visit("/")
      tab.click("Try a bundle")
      checklist = tab.bounding_box(css(".checklist"))
      for n in [feature_count, 1, feature_count / 2 + 1] {
        tab.click(role(:checkbox, "Strip {n}"))
        expect tab.bounding_box(css(".checklist")) == checklist
        for part in [".checklist", ".broken h3", ".broken li:first-child"] {
          expect is_in_sight(tab, css(part))
        }
      }

      tab.close()
    }
  }
}

test "a feature that's deleted leaves the bundle" {
  tab = trying("Alder Beacon", ["The Frugal Fork", "The Lesser Gulls"])
  tab.click("Edit The Lesser Gulls")
  tab.click("Delete…")
  tab.click("Delete feature")
  tab.click("Sign 1 deal from Apr 1, 2027")
  expect row_texts(tab, "The Frugal Fork")[0] == "Exclusive Apr ’27–Mar ’28"
}

test "a bundle isn't signed for a mistyped year, as no other deal is" {
  tab = trying("Cedar Post", ["Captain Turnip"])
  tab.type("From", "2827-04-01")
  tab.click("Sign 1 deal from Apr 1, 2827")
  expect tab.stored(:local, "book") is none
  expect tab.has_text(css(".toasts"), "Check the year: it has to be from 1900 to 2199.")
  tab.type("From", "2027-04-01")
  expect tab.is_visible("It would break 1 promise")
}
