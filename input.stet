// Checks the lists before they're merged.

// The item at this position comes before the previous one in its list. Both numbers count from 0.
pub data Unsorted { list: Size, position: Size }

Unsorted is Shown {
  fn text(self) -> Text { "list {@list} is out of order at position {@position}" }
}

// Fails with the first offending position of the first list that isn't sorted.
pub fn check_sorted<T>(lists: [List<T>], before: fn(T, T) -> Bool) fails Unsorted {
  for list, items in lists {
    // With `<=`, no two keys would be equal, so a deletion marker would silently hide nothing.
    if items.first() is some(item) and before(item, item) {
      panic("the comparison puts an item before itself: use < or >, and not <= or >=")
    }

    for position in 1..items.size {
      if before(items[position], items[position - 1]) { fail Unsorted { list, position } }
    }
  }
}
