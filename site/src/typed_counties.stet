// Reads typed terms that may end with their own counties, as in "1y print except Boone, Dunn".
import unicode
import ./rules/book { Book, Deal }
import ./rules/cell { Place }
import ./rules/county_names { county_key, entries, read_counties }
import ./rules/own_counties { OwnCounties, as_own }
import ./rules/terms { Offer }
import ./shorthand { Unreadable, read_terms }

table Limit | phrase: Str {
  except    | "except"
  only_in   | "only in"
}

pub fn read_deal(typed: Str, offer: Offer, place: Place, book: Book) -> Deal {
  (before, limit, list) = cut_at_limit(typed) else return place.deal(read_terms(typed, offer), none)
  terms = read_terms(before, offer, may_be_empty: true)
  place.deal(terms, read_own_counties(limit, list, place, book))
}

// What comes before the first "except" or "only in", which of them that is, and all that follows.
fn cut_at_limit(typed: Str) -> (Text, Limit, Text)? {
  words = unicode.words(entries(typed).join(" , ")).map(word => "{word}")
  for at, _ in words {
    for limit in Limit.all {
      end = at + limit.phrase.words().list().size
      if end <= words.size and words[at..end].join(" ").equals_no_case_ascii(limit.phrase) {
        return (words[..at].join(" "), limit, words[end..].join(" "))
      }
    }
  }

  none
}

fn read_own_counties(limit: Limit, list: Str, place: Place, book: Book) -> OwnCounties {
  names = read_counties(list) catch stray { fail Unreadable { why: "{stray}" } }
  if names.is_empty() {
    fail Unreadable { why: "“{limit.phrase}” needs a list of counties after it." }
  }

  paper = book.papers[place.paper]
  served = Map.of(paper.counties, id => (id, county_key(book.counties[id].name)))
  known = Set.of(served.values())
  unknown = names.filter(name => not known.has(county_key(name))).map(name => "“{name}”")
  if not unknown.is_empty() {
    fail Unreadable { why: "{paper.name} doesn’t serve {unknown.join(" or ")}." }
  }

  named = Set.of(names.map(name => county_key(name)))
  as_own(paper.counties.filter(id => named.has(served[id]) == (limit == :only_in)))
    else fail Unreadable { why: "That leaves none of this paper’s counties." }
}
