// Finds where a range of keys starts and ends in lists that have been checked.

import ./input { Unsorted, check_sorted }

// One end of a range. Only the item's key counts, and it needn't be in any list.
pub type Bound<T> = included(T) | excluded(T) | open

// Lists that passed a merge's checks, and the comparison that they passed them with.
pub type Checked<T> { pub readonly lists: [List<T>], pub readonly before: fn(T, T) -> Bool }

pub fn Checked.new(lists: [List<T>], take before: fn(T, T) -> Bool) -> Checked<T> fails Unsorted {
  check_sorted(lists, before)
  Checked { lists, before }
}

// For each list, the position of its first item that isn't ahead of the range.
pub fn Checked.starts(self, start: Bound<T>) -> List<Size> {
  match start {
    :included(key) => @lists.map(items => count_before(items, key, @before))
    :excluded(key) => @lists.map(items => count_through(items, key, @before))
    :open => List<Size>.filled(@lists.size, 0)
  }
}

// For each list, the position of its first item that's beyond the range.
pub fn Checked.ends(self, end: Bound<T>) -> List<Size> {
  match end {
    :included(key) => @lists.map(items => count_through(items, key, @before))
    :excluded(key) => @lists.map(items => count_before(items, key, @before))
    :open => @lists.map(items => items.size)
  }
}

fn count_before<T>(items: [T], key: T, before: fn(T, T) -> Bool) -> Size {
  items.partition_point(item => before(item, key))
}

fn count_through<T>(items: [T], key: T, before: fn(T, T) -> Bool) -> Size {
  items.partition_point(item => not before(key, item))
}
