// Finds where a range of keys starts and ends in lists that have been checked.

import ./input { OrderedPair, Unsorted, check_key, check_sorted }

// One end of a range. Only the item's key counts, and it needn't be in any list.
pub type Bound<T> = included(T) | excluded(T) | open

// Lists that passed a merge's checks, and the comparison that they passed them with.
pub type Checked<T> {
  pub readonly lists: [List<T>],
  pub readonly before: fn(T, T) -> Bool,
  // What every key was tried against, as each bound will be.
  pair: OrderedPair?,
}

pub fn Checked.new(lists: [List<T>], take before: fn(T, T) -> Bool) -> Checked<T> fails Unsorted {
  pair = check_sorted(lists, before)
  Checked { lists, before, pair }
}

// For each list, the position of its first item that isn't ahead of the range.
pub fn Checked.starts(self, start: Bound<T>) -> List<Size> {
  match start {
    :included(key) => @count_before(key)
    :excluded(key) => @count_through(key)
    :open => List<Size>.filled(@lists.size, 0)
  }
}

// For each list, the position of its first item that's beyond the range.
pub fn Checked.ends(self, end: Bound<T>) -> List<Size> {
  match end {
    :included(key) => @count_through(key)
    :excluded(key) => @count_before(key)
    :open => @lists.map(items => items.size)
  }
}

fn Checked.count_before(self, key: T) -> List<Size> {
  check_key(key, @lists, @pair, @before)
  @lists.map(items => items.partition_point(item => @before(item, key)))
}

fn Checked.count_through(self, key: T) -> List<Size> {
  check_key(key, @lists, @pair, @before)
  @lists.map(items => items.partition_point(item => not @before(key, item)))
}
