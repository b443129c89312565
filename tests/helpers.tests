// Helpers for items of any type.

pub fn less<T: Ordered>(a: T, b: T) -> Bool { a < b }

pub fn nothing_is_a_marker<T>(_item: T) -> Bool { false }

// Drops the items that would have the list refused at once: those that come before the previous
// one, and a first one that comes before itself.
pub fn in_order<T: Copy>(items: [T], before: fn(T, T) -> Bool) -> List<T> {
  var kept = List<T>()
  for item in items {
    if not before(item, kept.last() else item) { kept.push(item) }
  }

  kept
}
