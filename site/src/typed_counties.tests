import ./rules/helpers { day, exclusive, shared }
import ./rules/sketches { saved_book }

const offer = Offer { start: day("2027-04-01"), months: 6, media: :online, is_exclusive: true }
const served: List<Text> = ["Boone", "St. Clair", "Lake IL", "Lake IN", "Print"]

// The first paper serves all these counties but the last.
fn read_among(counties: [Text], typed: Str) -> (Deal, Text?) {
  book =
    saved_book(counties, [("Post", List.filled_by(counties.size - 1, at => Int(at)), none)]).book()
  place = Place { feature: book.features.keys()[0], paper: book.papers.keys()[0] }
  deal = read_deal(typed, offer, place, book)
  (deal, deal.counties.map(own => own.map(id => book.counties[id].name).join(", ")))
}

fn read(typed: Str) -> (Deal, Text?) { read_among(served + ["Pike"], typed) }

test "the list at the end is read as a territory is, and the terms as ever" {
  for (ending, counties) in [
    (" except Boone", "St. Clair, Lake IL, Lake IN, Print"),
    (",EXCEPT boone co.;saint clair\tprint", "Lake IL, Lake IN"),
    (" only in Lake County, IN", "Lake IN"),
    ("; Only  In lake il, Boone, Boone.", "Boone, Lake IL"),
    (" only except Lake, IL, Lake, IN,", "Boone, St. Clair, Print"),
  ] {
    (deal, names) = read("Mar 1, 2027 1y print excl.{ending}")
    expect (deal.terms, names) == (exclusive("2027-03-01", "2028-02-29"), "{counties}")
  }
}

test "terms may be just an ending, and without one the deal follows its paper" {
  (deal, names) = read("only in Print")
  expect (deal.terms, names) == (shared("2027-04-01", "2027-09-30", media: :online), "Print")
  expect read("4/1/27 1y print only").1 is none
}

test "a list that's doubtful is refused, with the reason" {
  for (ending, why) in [
    ("except Pike", "Post doesn’t serve “Pike”."),
    ("only in Boone, Lake, Bone", "Post doesn’t serve “Lake” or “Bone”."),
    ("except Boone, exclusive", "Post doesn’t serve “exclusive”."),
    ("only in Boone except Print", "Post doesn’t serve “Boone except Print”."),
    ("except", "“except” needs a list of counties after it."),
    ("only in , ;", "“only in” needs a list of counties after it."),
    ("except {served.join(", ")}", "That leaves none of this paper’s counties."),
    ("in Boone", "“in” isn’t a known word, a length or a whole date."),
    ("not except Boone", "“not” isn’t a known word, a length or a whole date."),
    (
      "except IL",
      "“IL” is a state’s code, so it has to come just after a county’s name, as in “Cook, IL”.",
    ),
  ] {
    expect read("1y {ending}") fails Unreadable { why }
  }
}

test "a name means each of the paper's spellings of it, and not one that only another paper has" {
  counties: List<Text> = ["Ash", "De Kalb", "De-Kalb", "DeKalb"]
  expect read_among(counties, "except DeKalb").1 == "Ash"
  expect read_among(counties, "only in DeKalb").1 == "De Kalb, De-Kalb"
}

test "the two endings share out a paper's counties between them" (is_named: [Bool; 5]) {
  named = served.filter(name => is_named[served.find(name) else panic("it's there")])
  others = served.filter(name => not named.has(name))
  if named.is_empty() or others.is_empty() { return }
  expect read("only in {named.join(";")}").1 == named.join(", ")
  expect read("except {named.join(";")}").1 == others.join(", ")
}

test "any ending is read or refused, without a panic" (words: [Text], limit: Limit) {
  _ = read("{limit.phrase} {words.join(" ")}") catch _ { return }
}
