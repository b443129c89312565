// Every check on the caller's comparison. Each panics, since a bad comparison is the caller's bug.
// To show that it's a consistent order would take a look at every pair of items, so each check
// tries a few, and catches something that those above it miss.
//
// Before a merge's first item, and when lists are prepared (`check_sorted` in input.stet):
// - `check_strict` tries each list's first item against itself, just before that list is checked
//   for order. It catches `<=`.
// - `check_places` tries every item against the same two keys, once all the lists are known to be
//   sorted. It catches a key that's just a NaN. It misses a key such as (sensor, NaN), which has
//   its place among other sensors' keys, and only ties with those of its own.
//
// As each item comes out of a merge, or is passed by a read (bracket.stet):
// - `Ties.admit` tries the item against its neighbors. It catches (sensor, NaN) beside two
//   different times from any lists, and two keys that are each before the other.
//
// When lists are prepared, after the first two (`Checked.new` in range.stet):
// - `check_each_alone` makes the checks that a merge of each list alone would. It catches a NaN
//   that a read would never pass, but that could mislead the read's search of that list.
//
// When a read starts, for each of its bounds (`Checked.find` in range.stet):
// - `BoundCheck` makes the first two checks on the bound, which is in no list. Then it tries the
//   bound against the items that it ties with, which catches (sensor, NaN) as a bound.
//
// README.md says which NaNs get past them all.

part proofs/comparison, terms/comparison

import ./source { Source, item_at }
import ./terms/lists { have_equal_keys, is_in, is_older, is_valid_order }

// The ways in which a comparison can show that it isn't a consistent order.
pub type Misuse = not_strict | no_place | both_ways

pub fn report(misuse: Misuse) -> never {
  match misuse {
    :not_strict => panic("the comparison puts an item before itself: use < or >, and not <= or >=")
    :no_place => panic("a key ties with two keys that differ, as a NaN does")
    :both_ways => panic("the comparison puts two keys each before the other")
  }
}

// With `<=`, no two keys would be equal, so a deletion marker would silently hide nothing.
pub fn check_strict<T>(item: T, before: fn(T, T) -> Bool) {
  if before(item, item) { report(:not_strict) }
}

// Two items of which the first comes before the second.
pub type OrderedPair = (Source, Source)

// Panics if an item ties with two keys that differ, as a NaN does. It would pass for sorted
// anywhere, and a marker with such a key would hide whichever entry it came to stand beside.
//
// Any two keys that differ will show it, so every item is tried against the same two. Returns
// those, unless it found none that differ.
pub fn check_places<T>(lists: [List<T>], before: fn(T, T) -> Bool) -> OrderedPair? {
  claim if shows_a_difference(lists, before) { have_places(lists, before) }
  claim is_pair_for(result, lists, before)

  (low, high) = try find_ordered_pair(lists, before)
  lower = item_at(lists, low)
  higher = item_at(lists, high)
  for items in lists {
    for item in items { check_placed(item, lower, higher, before) }
  }

  // These are the two that `have_places` asks for.
  prove are_placed_by(lists, low, high, before)
  (low, high)
}

fn check_placed<T>(item: T, lower: T, higher: T, before: fn(T, T) -> Bool) {
  if not before(lower, item) and not before(item, higher) { report(:no_place) }
}

// Looks for two items of which one comes before the other, and returns them in that order. Trying
// every pair would take too long, so each item meets the very first one and, since that may be the
// NaN, the previous one.
fn find_ordered_pair<T>(lists: [List<T>], before: fn(T, T) -> Bool) -> OrderedPair? {
  claim is_pair_for(result, lists, before)

  first = Source { list: try lists.find_where(items => not items.is_empty()), position: 0 }
  var previous = first
  for list, items in lists {
    for position in 0..items.size {
      invariant has_searched(lists, Source { list, position }, first, previous, before)

      here = Source { list, position }
      pair =
        put_in_order(lists, first, here, before) else put_in_order(lists, previous, here, before)
      if pair is not none { return pair }
      proof one_more_searched(lists, here, first, previous, before)
      previous = here
    }
  }

  none
}

// Returns the two with the lower key first, or none if they tie.
fn put_in_order<T>(
  lists: [List<T>],
  a: Source,
  b: Source,
  before: fn(T, T) -> Bool,
) -> OrderedPair? {
  if before(item_at(lists, a), item_at(lists, b)) { return (a, b) }
  if before(item_at(lists, b), item_at(lists, a)) { return (b, a) }
  none
}

pub type Ties<T> {
  // The latest items, each of which ties with the previous one.
  run: List<read T>,
  // The item that came out just ahead of those.
  lower: read T?,
}

pub fn Ties.new() -> Ties<T> { Ties { run: [], lower: none } }

// Takes the merge's next item. Every item of a run should tie with the run's first, and come
// strictly between the items on either side of the run. There's a test for each of three faults:
// - A tie upward, as a run ends: an item of the run ties with the item after it.
// - A drift, as a run grows: the new item differs from the run's first.
// - A tie downward, as a run grows: the new item ties with the item ahead of the run.
//
// Each has `bridges` compare the keys that show it again, so that the claim needs no fact about the
// bracket. With one, an importer couldn't prove that a merge of text doesn't panic.
pub fn Ties.admit(edit self, take item: read T, before: fn(T, T) -> Bool) -> Misuse? {
  // A consistent order is never refused.
  claim if is_valid_order(before) { result is none }

  if @run.last() is some(previous) {
    first = @run[0]
    if before(previous, item) {
      if before(item, previous) { return :both_ways }

      // A tie upward.
      for tied in @run[..@run.size - 1] {
        if not before(tied, item) and bridges(tied, previous, item, before) { return :no_place }
      }

      @lower = previous
      @run.clear()
    } else {
      // A drift.
      if @run.size > 1 and bridges(previous, first, item, before) { return :no_place }

      // A tie downward.
      if @lower is some(lower) and not before(lower, item) and bridges(item, lower, first, before) {
        return :no_place
      }
    }
  }

  @run.push(item)
  none
}

// Panics if a merge of any one of these sorted lists would.
pub fn check_each_alone<T>(lists: [List<T>], before: fn(T, T) -> Bool) {
  for list, items in lists {
    _ = check_places(lists[list..=list], before)
    if has_false_tie(items, before) { report(:no_place) }
  }
}

// Whether `Ties.admit` would refuse an item of this sorted list. Here each run is a part of the
// list, so it takes no memory, and no two neighbors can each be before the other.
//
// The three tests are `admit`'s, and tests/prepare.tests checks that the two agree. Sharing them,
// even as inline functions, adds up to 1% to the instructions for a merge of text.
fn has_false_tie<T>(items: [T], before: fn(T, T) -> Bool) -> Bool {
  claim if is_valid_order(before) { not result }

  var start = 0
  for position in 1..items.size {
    first = items[start]
    previous = items[position - 1]
    item = items[position]
    if before(previous, item) {
      // A tie upward.
      for tied in items[start..position - 1] {
        if not before(tied, item) and bridges(tied, previous, item, before) { return true }
      }

      start = position
    } else {
      // A drift.
      if position - start > 1 and bridges(previous, first, item, before) { return true }

      // A tie downward.
      if items.get(start - 1) is some(lower)
          and not before(lower, item)
          and bridges(item, lower, first, before) {
        return true
      }
    }
  }

  false
}

// Checks one bound of a read, as it's looked for in each list.
pub type BoundCheck<T> {
  key: read T,
  // An item that ties with the bound, from the latest list that had one.
  earlier: read T?,
}

// Tries the bound as each item was tried. `pair` is what `check_places` returned for these lists.
pub fn BoundCheck.new(
  take key: read T,
  lists: [List<T>],
  pair: OrderedPair?,
  before: fn(T, T) -> Bool,
) -> BoundCheck<T> {
  check_strict(key, before)
  if pair is some((low, high)) {
    check_placed(key, item_at(lists, low), item_at(lists, high), before)
  }

  BoundCheck { key, earlier: none }
}

// Takes one list's items that tie with the bound. The first should be equal to the last, and to
// those of the earlier lists.
pub fn BoundCheck.admit(edit self, take tied: [T], before: fn(T, T) -> Bool) {
  first = tied.first() else return
  if bridges(@key, first, tied[tied.size - 1], before) { report(:no_place) }
  if @earlier is some(other) and bridges(@key, other, first, before) { report(:no_place) }
  @earlier = first
}

// Whether the item ties with two keys that differ.
fn bridges<T>(item: T, a: T, b: T, before: fn(T, T) -> Bool) -> Bool {
  not is_tie(a, b, before) and is_tie(item, a, before) and is_tie(item, b, before)
}

fn is_tie<T>(a: T, b: T, before: fn(T, T) -> Bool) -> Bool { not before(a, b) and not before(b, a) }
