// What a form shows once another tab has changed what it's editing. That was saved as `was`, and is
// saved as `now`. Saving the form mustn't take back a change to something that wasn't edited in it.

pub fn merged<T: Equal + Copy>(shown: T, was: T, now: T) -> T {
  if shown == was { now } else { shown }
}

// The same for each name in a list.
pub fn merged_names(shown: [Text], was: [Text], now: [Text]) -> List<Text> {
  claim every name: Text {
    is_edited = shown.has(name) != was.has(name)
    result.has(name) == if is_edited { shown.has(name) } else { now.has(name) }
  }

  shown.filter(name => now.has(name) or not was.has(name))
    + now.filter(name => not was.has(name) and not shown.has(name))
}
