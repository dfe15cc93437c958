// What the forms refuse, but a file might have. These aren't claims on Book, since a saved book
// that broke one couldn't be read at all, and an earlier version of the page may have saved one.
import unicode
import ./book { Book }
import ./county_names { CountyKey, county_key }
import ./names { name_key }

// Each holds the name of the county or the paper that has it.
pub type Flaw = copied_county(Text) | no_county(Text)

// Two counties are copies if no version of the page has told their names apart. "Lake County IL"
// and "Lake IL" aren't, since they were two counties before it knew about states. Nor are two that
// differ in a character that can't be seen, or in their kind of space.
fn spelling(name: Str) -> (Text, CountyKey) {
  var marked = ""
  for character in name.chars {
    is_odd_space = character.is_space() and character > '~'
    if is_odd_space or unicode.is_default_ignorable(character) {
      marked.add("<{Int(character)}>")
    } else {
      marked.push_char(character)
    }
  }

  (name_key(marked), county_key(marked))
}

spec fn is_copy(at: Int, names: [Text]) -> Bool {
  0 <= at < names.size and any earlier in 0..at { spelling(names[earlier]) == spelling(names[at]) }
}

// The names that repeat an earlier one.
fn copies_among(names: [Text]) -> List<Text> {
  claim every name: Text {
    result.has(name) == any at, other in names { other == name and is_copy(at, names) }
  }

  // Whatever `spelling` does, the very same name never gets through twice.
  claim every later in 0..names.size {
    every earlier in 0..later { names[earlier] != names[later] or result.has(names[later]) }
  }

  var copies = List<Text>(), seen = Set<(Text, CountyKey)>()
  for done, next in names {
    invariant every key: (Text, CountyKey) {
      seen.has(key) == any at in 0..done { spelling(names[at]) == key }
    }

    invariant every name: Text {
      copies.has(name) == any at in 0..done { names[at] == name and is_copy(at, names) }
    }

    if not seen.add(spelling(next)) { copies.push(next) }
  }

  copies
}

pub fn flaws_of(book: Book) -> List<Flaw> {
  spec names = book.counties.values().map(county => county.name)
  claim every name: Text {
    result.has(:copied_county(name))
      == any at, other in names { other == name and is_copy(at, names) }
  }

  claim every name: Text {
    result.has(:no_county(name))
      == any _, paper in book.papers { paper.name == name and paper.counties.is_empty() }
  }

  // Two counties that would be one if they were typed today never go unreported.
  claim every id, county in book.counties {
    every other_id, other in book.counties {
      id == other_id
        or county_key(county.name) != county_key(other.name)
        or result.has(:copied_county(county.name))
        or result.has(:copied_county(other.name))
    }
  }

  copies = copies_among(book.counties.values().map(county => county.name))
  empty = book.papers.values().filter(paper => paper.counties.is_empty())
  copies.map(name => Flaw.copied_county(name)) + empty.map(paper => Flaw.no_county(paper.name))
}
