import json
import ./ids { CountyId, PaperId }

// The page wrote this before it knew about states.
const old_book = `{"counties":[[1,{"name":"IL","tile":{"column":0,"row":0}}],[2,{"name":"Lake County IL","tile":{"column":0,"row":1}}],[3,{"name":"Lake IL","tile":{"column":1,"row":0}}]],"features":[],"papers":[[4,{"name":"Sun","counties":[1,2]}]],"deals":[],"next_id":5}`

// Most of these are ways to write the same few counties.
table Written | text: Str {
  lake        | "Lake"
  shouted     | " LAKE. "
  worded      | "lake county"
  doubled     | "Lake County County"
  in_state    | "Lake IL"
  respelled   | "lake, i.l."
  old_style   | "Lake County IL"
  run_on      | "Lake.County IL"
  code        | "il"
}

type Id = Int where 1 <= it <= 8
type Change = save(Id?, Written, List<Written>) | rename(Id, Written) | remove(Id)

fn make(change: Change, edit book: Book) {
  match change {
    :save(paper, first, rest) => {
      counties = ["{first.text}"] + rest.map(it => "{it.text}")
      book.save_paper(paper.map(id => PaperId(id)), "Star", counties)
    }
    :rename(id, name) => book.rename_county(CountyId(id), name.text)
    :remove(id) => book.remove_county(CountyId(id))
  }
}

test "no changes give an old book a flaw, so its backups always open" (changes: List<Change>) {
  var book = json.try_decode<Book>(old_book) else panic("an old book can be read")
  expect flaws_of(book).is_empty()
  for change in changes {
    make(change, edit book) catch _ { continue }
    expect flaws_of(book).is_empty()
  }

  expect json.try_decode<Book>(json.encode(book)) == book
}

test "a backup still opens if it has two counties that only an earlier version told apart" {
  for name in ["Lake IL\u{200b}", "Lake\u{2009}IL"] {
    expect flaws_of(json.decode<Book>(old_book.replace("Lake County IL", name))).is_empty()
  }
}
