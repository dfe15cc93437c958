// Becoming another book, or another version of this one, without using any id twice.
part of book

// Takes on another book's contents, under ids that this one has never given out. So whatever was
// open in any tab finds that it has gone, and doesn't find something else in its place.
pub fn Book.replace_with(edit self, other: Book) {
  claim any ids: NewIds { is_renumbered(self, other, ids) }

  // It uses up one id for each thing that it takes on, whatever ids those had.
  claim @next_id
    == old @next_id
      + other.counties.size
      + other.features.size
      + other.papers.size
      + other.deals.size
  claim every id, _ in @counties { Int(id) >= old @next_id }
  claim every id, _ in @features { Int(id) >= old @next_id }
  claim every id, _ in @papers { Int(id) >= old @next_id }
  claim every id, _ in @deals { Int(id) >= old @next_id }

  used = other.counties.keys().map(id => Int(id))
    + other.features.keys().map(id => Int(id))
    + other.papers.keys().map(id => Int(id))
    + other.deals.keys().map(id => Int(id))
  ids = NewIds(used, @next_id)
  self = Book {
    counties: renumbering.counties(other.counties, ids),
    features: renumbering.features(other.features, ids),
    papers: renumbering.papers(other.papers, ids),
    deals: renumbering.deals(other.deals, ids),
    next_id: @next_id + used.size,
  }
}

// Nobody makes this many changes, but an earlier version took a backup's word for its next id.
const spent_ids = 4_000_000_000_000_000_000

// A book that has all but run out of ids starts them again. Any other is left as it is.
pub fn Book.renew_ids(edit self) {
  claim @next_id < spent_ids
  claim if old @next_id < spent_ids {
    identical(self, old self)
  } else {
    any ids: NewIds { is_renumbered(self, old self, ids) }
  }

  if @next_id < spent_ids { return }
  spent = replace(edit self, Book())
  @replace_with(spent)
}

// Becomes another version of itself, for Undo or Redo. An id that either has given out stays used.
pub fn Book.go_back_to(edit self, version: Book) {
  claim identical(self, Book { ..version, next_id: @next_id })
  claim @next_id >= old @next_id and @next_id >= version.next_id

  self = Book { ..version, next_id: max(@next_id, version.next_id) }
}
