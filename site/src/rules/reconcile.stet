// What a form shows once another tab has changed what it's editing. That was saved as `was`, and is
// saved as `now`. Saving the form mustn't take back a change to something that wasn't edited in it.
import ./ids { CountyId }
import ./own_counties { are_same_counties }

pub fn reconciled<T: Equal + Copy>(shown: T, was: T, now: T) -> T {
  if shown == was { now } else { shown }
}

// The same for each item in a list.
pub fn reconciled_items<T: Equal + Copy>(shown: [T], was: [T], now: [T]) -> List<T> {
  claim every item: T {
    is_edited = shown.has(item) != was.has(item)
    result.has(item) == if is_edited { shown.has(item) } else { now.has(item) }
  }

  shown.filter(item => now.has(item) or not was.has(item))
    + now.filter(item => not was.has(item) and not shown.has(item))
}

// The same for a deal's own counties, where none stands for following a paper that served
// `territory`. If both tabs have given it its own, each county is reconciled by itself.
pub fn reconciled_own_counties(
  shown: List<CountyId>?,
  was: List<CountyId>?,
  now: List<CountyId>?,
  territory: [CountyId],
) -> List<CountyId>? {
  claim if is_same_choice(shown, was) { is_same_choice(result, now) }
  claim if is_same_choice(now, was) { is_same_choice(result, shown) }
  claim if not is_same_choice(shown, was) { (result is none) == (shown is none) }
  claim if shown is some(mine) and now is some(theirs) {
    result is some(both) and every county: CountyId {
      is_edited = mine.has(county) != (was else territory).has(county)
      both.has(county) == if is_edited { mine.has(county) } else { theirs.has(county) }
    }
  }

  if shown is some(mine) and now is some(theirs) {
    return reconciled_items(mine, was else territory, theirs)
  }

  if is_same_choice(shown, was) { now } else { shown }
}

fn is_same_choice(a: List<CountyId>?, b: List<CountyId>?) -> Bool {
  if a is some(one) { b is some(other) and are_same_counties(one, other) } else { b is none }
}
