import json
import ./sketches { Sketch }

// The page wrote this before it knew about states.
const old_book = `{"counties":[[1,{"name":"IL","tile":{"column":0,"row":0}}],[2,{"name":"Lake County IL","tile":{"column":0,"row":1}}],[3,{"name":"Lake IL","tile":{"column":1,"row":0}}]],"features":[],"papers":[[4,{"name":"Sun","counties":[1,2]}]],"deals":[],"next_id":5}`

// Most of these are ways to write the same few counties.
table Written | text: Str {
  lake        | "Lake"
  shouted     | " LAKE. "
  worded      | "lake county"
  doubled     | "Lake County County"
  in_state    | "Lake IL"
  respelled   | "lake, i.l."
  old_style   | "Lake County IL"
  run_on      | "Lake.County IL"
  code        | "il"
}

type Id = Int where 1 <= it <= 8
type Change = save(Id?, Written, List<Written>) | rename(Id, Written) | remove(Id)

fn make(change: Change, edit book: Book) {
  match change {
    :save(paper, first, rest) => {
      counties = ["{first.text}"] + rest.map(it => "{it.text}")
      book.save_paper(paper.map(id => PaperId(id)), "Star", counties)
    }
    :rename(id, name) => book.rename_county(CountyId(id), name.text)
    :remove(id) => book.remove_county(CountyId(id))
  }
}

test "no changes give an old book another flaw" (changes: List<Change>) {
  var book = json.try_decode<Book>(old_book) else panic("an old book can be read")
  lakes = Twins { first: CountyId(2), later: CountyId(3) }
  expect twins_in(book) == [lakes]
  for change in changes {
    make(change, edit book) catch _ { continue }
    expect twins_in(book).all(pair => pair == lakes) and papers_with_no_county(book).is_empty()
  }

  expect json.try_decode<Book>(json.encode(book)) == book
}

test "each later spelling of a county is reported once, with the first" (sketch: Sketch) {
  book = sketch.saved().book()
  (ids, meant) = (book.counties.keys(), sketch.counties.map(name => name.meant))
  var expected = List<Twins>()
  for at, county in meant {
    if meant[..at].find(county) is some(first) {
      expected.push(Twins { first: ids[first], later: ids[at] })
    }
  }

  expect twins_in(book) == expected
}
