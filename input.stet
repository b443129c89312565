// Checks the lists before they're merged.

import ./source { Source, are_sorted, is_in_order, item_at }

// The item at this position comes before the previous one in its list. Both numbers count from 0.
pub data Unsorted { list: Size, position: Size }

Unsorted is Shown {
  fn text(self) -> Text { "list {@list} is out of order at position {@position}" }
}

// Fails with the first offending position of the first list that isn't sorted.
pub fn check_sorted<T>(lists: [List<T>], before: fn(T, T) -> Bool) fails Unsorted {
  claim succeeds == are_sorted(lists, before)
  claim if fails Unsorted(fault) { is_first_fault(lists, fault, before) }

  for list, items in lists {
    // With `<=`, no two keys would be equal, so a deletion marker would silently hide nothing.
    if items.first() is some(item) and before(item, item) {
      panic("the comparison puts an item before itself: use < or >, and not <= or >=")
    }

    for position in 1..items.size {
      if before(items[position], items[position - 1]) { fail Unsorted { list, position } }
    }
  }

  check_comparable(lists, before)
}

// Panics if an item ties with two keys that differ, as a NaN does. It would pass for sorted
// anywhere, and a marker with such a key would hide whichever entry it came to stand beside.
//
// Any two keys that differ will show it, so every item is tried against the same two.
fn check_comparable<T>(lists: [List<T>], before: fn(T, T) -> Bool) {
  (low, high) = find_ordered_pair(lists, before) else return
  lower = item_at(lists, low)
  higher = item_at(lists, high)
  for items in lists {
    for item in items {
      if not before(lower, item) and not before(item, higher) {
        panic("a key ties with two keys that differ, as a NaN does")
      }
    }
  }
}

// Looks for two items of which one comes before the other, and returns them in that order. Trying
// every pair would take too long, so each item meets the very first one and, since that may be the
// NaN, the previous one.
fn find_ordered_pair<T>(lists: [List<T>], before: fn(T, T) -> Bool) -> (Source, Source)? {
  first = Source { list: try lists.find_where(items => not items.is_empty()), position: 0 }
  var previous = first
  for list, items in lists {
    for position, item in items {
      here = Source { list, position }
      for other in [first, previous] {
        if before(item_at(lists, other), item) { return (other, here) }
        if before(item, item_at(lists, other)) { return (here, other) }
      }

      previous = here
    }
  }

  none
}

// Whether this item is out of order, and none before it is, in its own list or an earlier one.
pub spec fn is_first_fault<T>(lists: [List<T>], fault: Unsorted, before: fn(T, T) -> Bool) -> Bool {
  fault.list < lists.size
    and 1 <= fault.position < lists[fault.list].size
    and before(lists[fault.list][fault.position], lists[fault.list][fault.position - 1])
    and is_in_order(lists[fault.list][..fault.position], before)
    and every list in 0..fault.list { is_in_order(lists[list], before) }
}
