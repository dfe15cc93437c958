// Adding, changing and deleting a feature.
part of book

pub fn Book.add_feature(edit self, feature: Feature) -> ignorable FeatureId {
  claim @features.get(result) == feature and not (old @features).has(result)
  claim every other: FeatureId {
    other == result or @features.get(other) == (old @features).get(other)
  }

  claim identical(self, Book { ..old self, features: @features, next_id: @next_id })

  id = FeatureId(@next_id)
  @next_id += 1
  @features[id] = feature
  id
}

pub fn Book.set_feature(edit self, id: FeatureId, feature: Feature) {
  claim succeeds == (old @features).has(id)
  claim every other: FeatureId {
    @features.get(other)
      == if succeeds and other == id { feature } else { (old @features).get(other) }
  }

  claim identical(self, Book { ..old self, features: @features })

  if not @features.has(id) { fail Gone {} }
  @features[id] = feature
}

// Its deals go with it, and nothing else does.
pub fn Book.remove_feature(edit self, id: FeatureId) {
  claim every other: FeatureId {
    @features.get(other) == if other == id { none } else { (old @features).get(other) }
  }

  claim every deal: DealId {
    was = (old @deals).get(deal)
    @deals.get(deal) == if was?.feature == id { none } else { was }
  }

  claim identical(self, Book { ..old self, features: @features, deals: @deals })

  @deals.retain((_, deal) => deal.feature != id)
  @features.retain((other, _) => other != id)
}
