// Keeps an unsaved paper or deal in step with a book that another tab is changing.
//
// Both keep one rule. Each county is first read as the one that it has become, and then the draft
// takes up whatever wasn't edited in it, as rules/reconcile.stet says. Saving would otherwise take
// back the other tab's change, or bring back a county's old self. Either could hide a clash.
import ../rules/book { Book }
import ../rules/ids { CountyId }
import ../rules/merger { merged_into }
import ./store

// Whenever the book changes, this calls `on.change` with the book as it was before.
pub helper watch_book(on.change: Book) {
  var before = store.book

  task follow_the_book {
    restart on store.book

    on.change(@before)
    @before = store.book
  }
}

// What a county of `before` has become. That's none if it has gone without a trace.
fn county_now(id: CountyId, before: Book) -> CountyId? {
  if store.book.counties.has(id) { return id }
  if store.county_index.named(before.counties[id].name) is some(twin) { return twin }
  merged_into(id, before, store.book)
}

// A deal goes by ids, so a county that has gone without a trace is left out.
pub fn counties_now(counties: [CountyId], before: Book) -> List<CountyId> {
  counties.filter_map(id => county_now(id, before))
}

// A paper goes by names, so such a county stays in it, as one that's new to the map.
pub fn county_names_now(names: [Text], before: Book) -> List<Text> {
  names.map(name => {
    id = before.county_spelled(name) else return name
    store.book.counties[county_now(id, before) else return name].name
  })
}
