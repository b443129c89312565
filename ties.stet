// Checks that the keys which a merge takes for equal really are, and that the others aren't, as its
// items come out.
//
// input.stet tries every item against the same two. That misses a key such as (sensor, NaN), which
// has its place among other sensors' keys, and only ties with those of its own.

import ./source { is_valid_order }

// The ways in which a comparison can show that it isn't a consistent order.
pub type Misuse = no_place | both_ways

pub fn report(misuse: Misuse) -> never {
  match misuse {
    :no_place => panic("a key ties with two keys that differ, as a NaN does")
    :both_ways => panic("the comparison puts two keys each before the other")
  }
}

pub type Ties<T> {
  // The latest items, each of which ties with the previous one.
  run: List<read T>,
  // The item that came out just ahead of those.
  lower: read T?,
}

pub fn Ties.new() -> Ties<T> { Ties { run: [], lower: none } }

// Takes the merge's next item. Every item of a run has to tie with the run's first, and come
// strictly between the items on either side of the run.
pub fn Ties.admit(edit self, take item: read T, before: fn(T, T) -> Bool) -> Misuse? {
  spec is_due = (old self).is_consistent(before) and (old self).can_precede(old item, before)

  // A consistent order is never refused.
  claim if is_due and is_valid_order(before) {
    result is none
      and @is_consistent(before)
      and @run.size > 0
      and identical(@run[@run.size - 1], old item)
  }

  if @run.last() is some(previous) {
    if before(previous, item) {
      if before(item, previous) { return :both_ways }
      if not @run[..@run.size - 1].all(tied => before(tied, item)) { return :no_place }
      @lower = previous
      @run.clear()
    } else {
      if @run.size > 1 and (before(@run[0], item) or before(item, @run[0])) { return :no_place }
      if @lower is some(lower) and not before(lower, item) { return :no_place }
    }
  }

  @run.push(item)
  none
}

// Whether the whole run has the latest item's key, and `lower` has an earlier one.
pub spec fn Ties.is_consistent(self, before: fn(T, T) -> Bool) -> Bool {
  match @run.last() {
    some(latest) => (every tied in @run { not before(tied, latest) and not before(latest, tied) })
      and if @lower is some(lower) { before(lower, latest) }
    none => @lower is none
  }
}

// Whether this item would be in order after the latest.
pub spec fn Ties.can_precede(self, item: T, before: fn(T, T) -> Bool) -> Bool {
  @run.size == 0 or not before(item, @run[@run.size - 1])
}
