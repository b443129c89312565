// Checks that the keys which a merge takes for equal really are, and that the others aren't, as its
// items come out.
//
// input.stet tries every item against the same two. That misses a key such as (sensor, NaN), which
// has its place among other sensors' keys, and only ties with those of its own.

import ./source { is_valid_order }

// The ways in which a comparison can show that it isn't a consistent order.
pub type Misuse = no_place | both_ways

pub fn report(misuse: Misuse) -> never {
  match misuse {
    :no_place => panic("a key ties with two keys that differ, as a NaN does")
    :both_ways => panic("the comparison puts two keys each before the other")
  }
}

pub type Ties<T> {
  // The latest items, each of which ties with the previous one.
  run: List<read T>,
  // The item that came out just ahead of those.
  lower: read T?,
}

pub fn Ties.new() -> Ties<T> { Ties { run: [], lower: none } }

// Takes the merge's next item. Every item of a run should tie with the run's first, and come
// strictly between the items on either side of the run.
//
// Where one doesn't, the keys that show it are compared again, so that the claim needs no fact
// about the bracket. With one, an importer couldn't prove that a merge of text doesn't panic.
pub fn Ties.admit(edit self, take item: read T, before: fn(T, T) -> Bool) -> Misuse? {
  // A consistent order is never refused.
  claim if is_valid_order(before) { result is none }

  if @run.last() is some(previous) {
    if before(previous, item) {
      if before(item, previous) { return :both_ways }
      if @run[..@run.size - 1].any(tied => is_astride(tied, previous, item, before)) {
        return :no_place
      }

      @lower = previous
      @run.clear()
    } else if is_false_tie(item, @lower, @run[0], previous, @run.size, before) {
      return :no_place
    }
  }

  @run.push(item)
  none
}

// Whether `admit` would refuse an item of this sorted list. Here each run is a part of the list, so
// it takes no memory.
pub fn has_false_tie<T>(items: [T], before: fn(T, T) -> Bool) -> Bool {
  claim if is_valid_order(before) { not result }

  var start = 0
  for position in 1..items.size {
    item = items[position]
    previous = items[position - 1]
    if before(previous, item) {
      if items[start..position - 1].any(tied => is_astride(tied, previous, item, before)) {
        return true
      }

      start = position
    } else {
      lower: read T? = items.get(start - 1)
      if is_false_tie(item, lower, items[start], previous, position - start, before) { return true }
    }
  }

  false
}

// Whether an item of a run ties with both the run's last, and the next item after the run.
fn is_astride<T>(tied: T, last: T, next: T, before: fn(T, T) -> Bool) -> Bool {
  not before(tied, next) and bridges(tied, last, next, before)
}

// Whether an item that ties with a run's last differs from its first, or ties with the item ahead.
fn is_false_tie<T>(
  item: T,
  lower: read T?,
  first: T,
  last: T,
  run_size: Int,
  before: fn(T, T) -> Bool,
) -> Bool {
  (run_size > 1 and bridges(last, first, item, before))
    or (lower is some(ahead) and not before(ahead, item) and bridges(item, ahead, first, before))
}

// Whether the item ties with two keys that differ.
pub fn bridges<T>(item: T, a: T, b: T, before: fn(T, T) -> Bool) -> Bool {
  not is_tie(a, b, before) and is_tie(item, a, before) and is_tie(item, b, before)
}

fn is_tie<T>(a: T, b: T, before: fn(T, T) -> Bool) -> Bool { not before(a, b) and not before(b, a) }
