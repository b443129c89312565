// Checks the lists before they're merged.

import ./source { are_sorted, is_in_order }

// The item at this position comes before the previous one in its list. Both numbers count from 0.
pub data Unsorted { list: Size, position: Size }

Unsorted is Shown {
  fn text(self) -> Text { "list {@list} is out of order at position {@position}" }
}

// Fails with the first offending position of the first list that isn't sorted.
pub fn check_sorted<T>(lists: [List<T>], before: fn(T, T) -> Bool) fails Unsorted {
  claim succeeds == are_sorted(lists, before)
  claim if fails Unsorted(fault) { is_first_fault(lists, fault, before) }

  for list, items in lists {
    // With `<=`, no two keys would be equal, so a deletion marker would silently hide nothing.
    if items.first() is some(item) and before(item, item) {
      panic("the comparison puts an item before itself: use < or >, and not <= or >=")
    }

    for position in 1..items.size {
      if before(items[position], items[position - 1]) { fail Unsorted { list, position } }
    }
  }
}

// Whether this item is out of order, and none before it is, in its own list or an earlier one.
pub spec fn is_first_fault<T>(lists: [List<T>], fault: Unsorted, before: fn(T, T) -> Bool) -> Bool {
  fault.list < lists.size
    and 1 <= fault.position < lists[fault.list].size
    and before(lists[fault.list][fault.position], lists[fault.list][fault.position - 1])
    and is_in_order(lists[fault.list][..fault.position], before)
    and every list in 0..fault.list { is_in_order(lists[list], before) }
}
