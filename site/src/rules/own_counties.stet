// The counties that a deal names for itself. A deal without them follows its paper's territory.
import ./ids { CountyId }

pub type OwnCounties = List<CountyId> where it.size >= 1, "a deal has at least one county"

// Each of these counties once, or none if there aren't any.
pub fn as_own(counties: [CountyId]) -> OwnCounties? {
  claim (result is none) == counties.is_empty()
  claim if result is some(own) { are_same_counties(own, counties) }

  OwnCounties.of(once_each(counties))
}

pub fn once_each(counties: [CountyId]) -> List<CountyId> {
  claim are_same_counties(result, counties)
  claim every county: CountyId { result.count(it => it == county) <= 1 }

  var seen = List<CountyId>()
  for county in counties {
    if not seen.has(county) { seen.push(county) }
  }

  seen
}

// Their order doesn't count.
pub fn are_same_counties(a: [CountyId], b: [CountyId]) -> Bool {
  claim result == every county: CountyId { a.has(county) == b.has(county) }

  a.all(county => b.has(county)) and b.all(county => a.has(county))
}
