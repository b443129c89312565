// Checks that the lists are sorted before they're merged or prepared.

part terms/input

import ./comparison { OrderedPair, check_places, check_strict, is_pair_for, shows_no_misuse }
import ./terms/lists { are_sorted, is_in_order }

// The item at this position comes before the previous one in its list. Both numbers count from 0.
pub data Unsorted { list: Size, position: Size }

Unsorted is Shown {
  fn text(self) -> Text { "list {@list} is out of order at position {@position}" }
}

// Fails with the first offending position of the first list that isn't sorted. It also makes the
// first two checks of comparison.stet, and returns the pair that every key was tried against.
pub fn check_sorted<T>(lists: [List<T>], before: fn(T, T) -> Bool) -> ignorable OrderedPair?
    fails Unsorted {
  claim succeeds == are_sorted(lists, before)
  claim if fails Unsorted(fault) { is_first_fault(lists, fault, before) }
  claim if succeeds { shows_no_misuse(lists, before) }
  claim if succeeds { is_pair_for(result, lists, before) }

  for list, items in lists {
    if items.first() is some(item) { check_strict(item, before) }
    for position in 1..items.size {
      if before(items[position], items[position - 1]) { fail Unsorted { list, position } }
    }
  }

  check_places(lists, before)
}
