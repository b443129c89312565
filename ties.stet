// Checks that the keys which a merge takes for equal really are, as its items come out.
//
// input.stet tries every item against the same two. That misses a key such as (sensor, NaN), which
// has its place among other sensors' keys, and only ties with those of its own.

import ./source { is_valid_order }

pub type Ties<T> {
  // The latest items, each of which ties with the previous one.
  run: List<read T>,
  // The item that came out just ahead of those.
  lower: read T?,
}

pub fn Ties.new() -> Ties<T> { Ties { run: [], lower: none } }

// Takes the merge's next item. Returns false unless every item of a run ties with the run's first,
// and comes strictly between the items on either side of the run.
pub fn Ties.admit(edit self, take item: read T, before: fn(T, T) -> Bool) -> Bool {
  spec is_due = (old self).is_consistent(before) and (old self).can_precede(old item, before)

  // A consistent order is never refused.
  claim if is_due and is_valid_order(before) {
    result and @is_consistent(before) and @run.size > 0 and identical(@run[@run.size - 1], old item)
  }

  if @run.last() is some(previous) {
    if before(previous, item) {
      if not @run[..@run.size - 1].all(tied => before(tied, item)) { return false }
      @lower = previous
      @run.clear()
    } else {
      if @run.size > 1 and (before(@run[0], item) or before(item, @run[0])) { return false }
      if @lower is some(lower) and not before(lower, item) { return false }
    }
  }

  @run.push(item)
  true
}

pub fn key_has_no_place() -> never { panic("a key ties with two keys that differ, as a NaN does") }

// Whether the whole run has the latest item's key, and `lower` has an earlier one.
pub spec fn Ties.is_consistent(self, before: fn(T, T) -> Bool) -> Bool {
  match @run.last() {
    some(latest) => (every tied in @run { not before(tied, latest) and not before(latest, tied) })
      and if @lower is some(lower) { before(lower, latest) }
    none => @lower is none
  }
}

// Whether this item would be in order after the latest.
pub spec fn Ties.can_precede(self, item: T, before: fn(T, T) -> Bool) -> Bool {
  @run.size == 0 or not before(item, @run[@run.size - 1])
}
