// Checks the lists before they're merged.

part proofs/input, terms/input

import ./source { Source, item_at }
import ./terms/lists { are_sorted, have_equal_keys, is_in, is_in_order, is_older }
import ./ties { has_false_tie, report }

// The item at this position comes before the previous one in its list. Both numbers count from 0.
pub data Unsorted { list: Size, position: Size }

Unsorted is Shown {
  fn text(self) -> Text { "list {@list} is out of order at position {@position}" }
}

// Two items of which the first comes before the second. Every key is tried against the same two.
pub type OrderedPair = (Source, Source)

// Fails with the first offending position of the first list that isn't sorted. Returns the two
// items that it tried every key against, unless it found none that differ.
pub fn check_sorted<T>(lists: [List<T>], before: fn(T, T) -> Bool) -> ignorable OrderedPair?
    fails Unsorted {
  claim succeeds == are_sorted(lists, before)
  claim if fails Unsorted(fault) { is_first_fault(lists, fault, before) }
  claim if succeeds { shows_no_misuse(lists, before) }
  claim if succeeds { is_pair_for(result, lists, before) }

  for list, items in lists {
    if items.first() is some(item) { check_strict(item, before) }
    for position in 1..items.size {
      if before(items[position], items[position - 1]) { fail Unsorted { list, position } }
    }
  }

  check_comparable(lists, before)
}

// Panics if a merge of any one of these sorted lists would. A read searches each list by itself,
// and doesn't pass every item, so a NaN could mislead it and never be seen.
pub fn check_each_alone<T>(lists: [List<T>], before: fn(T, T) -> Bool) {
  for list, items in lists {
    _ = check_comparable(lists[list..=list], before)
    if has_false_tie(items, before) { report(:no_place) }
  }
}

// Makes `check_sorted`'s checks on a key that isn't in the lists. `pair` is what that returned.
pub fn check_key<T>(key: T, lists: [List<T>], pair: OrderedPair?, before: fn(T, T) -> Bool) {
  check_strict(key, before)
  if pair is some((low, high)) {
    check_placed(key, item_at(lists, low), item_at(lists, high), before)
  }
}

// With `<=`, no two keys would be equal, so a deletion marker would silently hide nothing.
fn check_strict<T>(item: T, before: fn(T, T) -> Bool) {
  if before(item, item) {
    panic("the comparison puts an item before itself: use < or >, and not <= or >=")
  }
}

fn check_placed<T>(item: T, lower: T, higher: T, before: fn(T, T) -> Bool) {
  if not before(lower, item) and not before(item, higher) { report(:no_place) }
}

// Panics if an item ties with two keys that differ, as a NaN does. It would pass for sorted
// anywhere, and a marker with such a key would hide whichever entry it came to stand beside.
//
// Any two keys that differ will show it, so every item is tried against the same two.
fn check_comparable<T>(lists: [List<T>], before: fn(T, T) -> Bool) -> OrderedPair? {
  claim if shows_a_difference(lists, before) { have_places(lists, before) }
  claim is_pair_for(result, lists, before)

  (low, high) = try find_ordered_pair(lists, before)
  lower = item_at(lists, low)
  higher = item_at(lists, high)
  for items in lists {
    for item in items { check_placed(item, lower, higher, before) }
  }

  // These are the two that `have_places` asks for.
  prove are_placed_by(lists, low, high, before)
  (low, high)
}

// Looks for two items of which one comes before the other, and returns them in that order. Trying
// every pair would take too long, so each item meets the very first one and, since that may be the
// NaN, the previous one.
fn find_ordered_pair<T>(lists: [List<T>], before: fn(T, T) -> Bool) -> OrderedPair? {
  claim is_pair_for(result, lists, before)

  first = Source { list: try lists.find_where(items => not items.is_empty()), position: 0 }
  var previous = first
  for list, items in lists {
    for position in 0..items.size {
      invariant has_searched(lists, Source { list, position }, first, previous, before)

      here = Source { list, position }
      pair =
        put_in_order(lists, first, here, before) else put_in_order(lists, previous, here, before)
      if pair is not none { return pair }
      proof one_more_searched(lists, here, first, previous, before)
      previous = here
    }
  }

  none
}

// Returns the two with the lower key first, or none if they tie.
fn put_in_order<T>(
  lists: [List<T>],
  a: Source,
  b: Source,
  before: fn(T, T) -> Bool,
) -> OrderedPair? {
  if before(item_at(lists, a), item_at(lists, b)) { return (a, b) }
  if before(item_at(lists, b), item_at(lists, a)) { return (b, a) }
  none
}
