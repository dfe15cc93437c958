// Finds counties by name. Working out a name's key is slow, so that's done once for each county.
import ./book { County }
import ./county_names { CountyKey, county_key, kept_name }
import ./ids { CountyId }
import ./names { is_same_name }

pub type CountyIndex {
  pub readonly names: Map<CountyId, Text>,
  by_spelling: Map<Text, CountyId>,
  by_key: Map<CountyKey, List<CountyId>>,
}
  claim every name, id in @by_spelling { @names.get(id) == name }
  claim every key, alike in @by_key {
    not alike.is_empty() and every id in alike { @names.has(id) and county_key(@names[id]) == key }
  }
  claim every id, name in @names {
    @by_spelling.has(name) and @by_key.get(county_key(name)) is some(alike) and alike.has(id)
  }

// Whether the index has just these counties, under the names that they have.
pub spec fn is_index_of(index: CountyIndex, counties: Map<CountyId, County>) -> Bool {
  every id: CountyId { index.names.get(id) == counties.get(id)?.name }
}

pub fn CountyIndex.new(counties: Map<CountyId, County>) -> CountyIndex {
  claim is_index_of(result, counties)

  var index = CountyIndex { names: Map(), by_spelling: Map(), by_key: Map() }
  for id, county in counties { index.add(id, county.name) }
  index
}

pub fn CountyIndex.add(edit self, id: CountyId, name: Text) {
  require not @names.has(id)
  claim every other: CountyId {
    @names.get(other) == if other == id { name } else { (old @names).get(other) }
  }

  @names[id] = name
  if not @by_spelling.has(name) { @by_spelling[name] = id }
  @by_key.get_or_insert(county_key(name), []).push(id)
}

// A saved book may have both "Lake County IL" and "Lake IL". Each goes on answering to its own
// name, so that saving a paper never swaps one for the other.
pub fn CountyIndex.named(self, name: Str) -> CountyId? {
  claim if result is some(id) {
    @names.has(id) and county_key(@names[id]) == county_key(name)
  } else {
    every _, other in @names { county_key(other) != county_key(name) }
  }

  claim if @spelled(name) is some(id) { result == id }

  if @spelled(name) is some(id) { return id }
  alike = try @by_key.get(county_key(name))
  alike.first_where(id => is_same_name(@names[id], name)) else alike.first()
}

// A county other than `id` that has this name.
pub fn CountyIndex.other_named(self, name: Str, id: CountyId) -> CountyId? {
  spec wanted = county_key(kept_name(name))
  claim if result is some(other) {
    other != id and @names.has(other) and county_key(@names[other]) == wanted
  } else {
    every other_id, other in @names { other_id == id or county_key(other) != wanted }
  }

  kept = kept_name(name)
  closest = try @named(kept)
  if closest != id { return closest }

  // A saved book may have the county twice.
  @by_key[county_key(kept)].first_where(other => other != id)
}

// The county that has just this name, letter for letter.
pub fn CountyIndex.spelled(self, name: Str) -> CountyId? {
  claim if result is some(id) {
    @names.get(id) == name
  } else {
    every _, other in @names { other != name }
  }

  @by_spelling.get(name)
}
