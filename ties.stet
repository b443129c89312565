// Checks that the keys which a merge takes for equal really are, and that the others aren't, as its
// items come out.
//
// input.stet tries every item against the same two. That misses a key such as (sensor, NaN), which
// has its place among other sensors' keys, and only ties with those of its own.

import ./terms/lists { is_valid_order }

// The ways in which a comparison can show that it isn't a consistent order.
pub type Misuse = no_place | both_ways

pub fn report(misuse: Misuse) -> never {
  match misuse {
    :no_place => panic("a key ties with two keys that differ, as a NaN does")
    :both_ways => panic("the comparison puts two keys each before the other")
  }
}

pub type Ties<T> {
  // The latest items, each of which ties with the previous one.
  run: List<read T>,
  // The item that came out just ahead of those.
  lower: read T?,
}

pub fn Ties.new() -> Ties<T> { Ties { run: [], lower: none } }

// Takes the merge's next item. Every item of a run should tie with the run's first, and come
// strictly between the items on either side of the run.
//
// Where one doesn't, the keys that show it are compared again, so that the claim needs no fact
// about the bracket. With one, an importer couldn't prove that a merge of text doesn't panic.
pub fn Ties.admit(edit self, take item: read T, before: fn(T, T) -> Bool) -> Misuse? {
  // A consistent order is never refused.
  claim if is_valid_order(before) { result is none }

  if @run.last() is some(previous) {
    first = @run[0]
    if before(previous, item) {
      if before(item, previous) { return :both_ways }
      for tied in @run[..@run.size - 1] {
        if not before(tied, item) and bridges(tied, previous, item, before) { return :no_place }
      }

      @lower = previous
      @run.clear()
    } else {
      if @run.size > 1 and bridges(previous, first, item, before) { return :no_place }
      if @lower is some(lower) and not before(lower, item) and bridges(item, lower, first, before) {
        return :no_place
      }
    }
  }

  @run.push(item)
  none
}

// Whether `admit` would refuse an item of this sorted list. Here each run is a part of the list, so
// it takes no memory. Sharing the tests with `admit` slowed the merges, and tests/prepare.tests
// checks that the two agree.
pub fn has_false_tie<T>(items: [T], before: fn(T, T) -> Bool) -> Bool {
  claim if is_valid_order(before) { not result }

  var start = 0
  for position in 1..items.size {
    first = items[start]
    previous = items[position - 1]
    item = items[position]
    if before(previous, item) {
      for tied in items[start..position - 1] {
        if not before(tied, item) and bridges(tied, previous, item, before) { return true }
      }

      start = position
    } else {
      if position - start > 1 and bridges(previous, first, item, before) { return true }
      if items.get(start - 1) is some(lower) and not before(lower, item) {
        if bridges(item, lower, first, before) { return true }
      }
    }
  }

  false
}

// Whether the item ties with two keys that differ.
pub fn bridges<T>(item: T, a: T, b: T, before: fn(T, T) -> Bool) -> Bool {
  not is_tie(a, b, before) and is_tie(item, a, before) and is_tie(item, b, before)
}

fn is_tie<T>(a: T, b: T, before: fn(T, T) -> Bool) -> Bool { not before(a, b) and not before(b, a) }
