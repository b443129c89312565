// Finds where a range of keys starts and ends in lists that have been checked.

part proofs/range, terms/range

import ./comparison { BoundCheck, OrderedPair, check_each_alone, is_pair_for }
import ./input { Unsorted, check_sorted }
import ./terms/lists { are_sorted, can_merge, is_in, is_in_order, is_valid_order }

// One end of a range. Only the item's key counts, and it needn't be in any list.
pub type Bound<T> = included(T) | excluded(T) | open

// Lists that passed a merge's checks, and the comparison that they passed them with.
pub type Checked<T> {
  pub readonly lists: [List<T>],
  pub readonly before: fn(T, T) -> Bool,
  // What every key was tried against, as each bound will be.
  pair: OrderedPair?,
}

pub fn Checked.new(lists: [List<T>], take before: fn(T, T) -> Bool) -> Checked<T> fails Unsorted {
  pair = check_sorted(lists, before)
  check_each_alone(lists, before)
  Checked { lists, before, pair }
}

// For each list, the position of its first item that isn't ahead of the range.
pub fn Checked.starts(self, start: Bound<T>) -> List<Size> {
  claim result.size == @lists.size
  claim if can_merge(@lists, @before) {
    every list, items in @lists {
      every position, item in items { (position >= result[list]) == is_from(item, start, @before) }
    }
  }

  match start {
    :included(key) => @find(key).map(span => span.start)
    :excluded(key) => @find(key).map(span => span.end)
    :open => List<Size>.filled(@lists.size, 0)
  }
}

// For each list, the position of its first item that's beyond the range.
pub fn Checked.ends(self, end: Bound<T>) -> List<Size> {
  claim result.size == @lists.size
  claim every list, items in @lists { result[list] <= items.size }
  claim if can_merge(@lists, @before) {
    every list, items in @lists {
      every position, item in items { (position < result[list]) == is_up_to(item, end, @before) }
    }
  }

  match end {
    :included(key) => @find(key).map(span => span.end)
    :excluded(key) => @find(key).map(span => span.start)
    :open => @lists.map(items => items.size)
  }
}

// The positions in one list whose items tie with a key. If none do, it's where the key would go.
data Span { start: Size, end: Size }

// Finds a bound in each list, and shows what ties with it to a `BoundCheck`, which may panic.
fn Checked.find(self, key: T) -> List<Span> {
  claim result.size == @lists.size
  claim every list, items in @lists { is_span_of(result[list], key, items, @before) }

  var check = BoundCheck.new(key, @lists, @pair, @before), spans = List<Span>()
  for items in @lists {
    span = find_ties(items, key, @before)
    check.admit(items[span.start..span.end], @before)
    spans.push(span)
  }

  spans
}

fn find_ties<T>(items: [T], key: T, before: fn(T, T) -> Bool) -> Span {
  claim is_span_of(result, key, items, before)

  proof sorted_pairwise(items, before)
  start = items.partition_point(item => before(item, key))

  // Few items tie as a rule, so doubling a step from there is cheaper than a second full search.
  rest = items[start..]
  var reach = 0
  while reach < rest.size and not before(key, rest[reach]) {
    decreases rest.size - reach

    reach = 2 * reach + 1
  }

  end = start + rest.first_items(reach).partition_point(item => not before(key, item))

  // A NaN among lower keys can stop the first search too soon, and they mustn't pass for ties.
  if start < end and before(items[end - 1], key) { return Span { start: end, end } }
  Span { start, end }
}
