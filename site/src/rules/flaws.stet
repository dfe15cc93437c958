// What the forms refuse, but a saved book might have. These aren't claims on Book, since a book
// that broke one couldn't be read at all, and an earlier version of the page may have saved one.
import ./book { Book }
import ./county_names { CountyKey, county_key }
import ./ids { CountyId, PaperId }

// Two counties that would be one if they were typed today. The book had `first` before any other
// spelling of it, so three spellings make two pairs.
pub data Twins { first: CountyId, later: CountyId }

pub fn twins_in(book: Book) -> List<Twins> {
  spec ids = book.counties.keys()
  spec keys = ids.map(id => county_key(book.counties[id].name))
  claim every pair: Twins {
    result.has(pair) == any first in 0..ids.size {
      any later in 0..ids.size {
        is_repeat(first, later, keys) and pair == Twins { first: ids[first], later: ids[later] }
      }
    }
  }

  // Two counties that count as one never go unreported.
  claim every id, county in book.counties {
    every other_id, other in book.counties {
      id == other_id
        or county_key(county.name) != county_key(other.name)
        or any pair in result { pair.later == id or pair.later == other_id }
    }
  }

  in_order = book.counties.keys()
  repeats_among(in_order.map(id => county_key(book.counties[id].name)))
    .map(((first, later)) => Twins { first: in_order[first], later: in_order[later] })
}

// Whether the key at `later` is one that first came at `first`.
spec fn is_repeat(first: Int, later: Int, keys: [CountyKey]) -> Bool {
  0 <= first < later < keys.size
    and keys[first] == keys[later]
    and every earlier in 0..first { keys[earlier] != keys[later] }
}

fn repeats_among(keys: [CountyKey]) -> List<(Int, Int)> {
  claim every first: Int {
    every later: Int { result.has((first, later)) == is_repeat(first, later, keys) }
  }

  claim every later in 0..keys.size {
    every earlier in 0..later {
      keys[earlier] != keys[later] or any pair in result { pair.1 == later }
    }
  }

  var repeats = List<(Int, Int)>(), firsts = Map<CountyKey, Int>()
  for at, key in keys {
    invariant every done in 0..at { firsts.has(keys[done]) }
    invariant every seen, first in firsts {
      0 <= first < at
        and keys[first] == seen
        and every earlier in 0..first { keys[earlier] != seen }
    }

    if firsts.get(key) is some(first) { repeats.push((first, at)) } else { firsts[key] = at }
  }

  repeats
}

pub fn papers_with_no_county(book: Book) -> List<PaperId> {
  claim every id: PaperId {
    result.has(id) == (book.papers.get(id) is some(paper) and paper.counties.is_empty())
  }

  book.papers.keys().filter(id => book.papers[id].counties.is_empty())
}
