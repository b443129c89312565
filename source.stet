// Says where an item is among the lists that are being merged.

// Both numbers count from 0.
pub data Source { list: Size, position: Size }

pub fn item_at<T>(lists: [List<T>], source: Source) -> read T {
  lists[source.list][source.position]
}

// The claims are written in these terms.

// Whether no item comes before the previous one.
pub spec fn is_in_order<T>(items: [T], before: fn(T, T) -> Bool) -> Bool {
  every position in 1..items.size { not before(items[position], items[position - 1]) }
}

pub spec fn are_sorted<T>(lists: [List<T>], before: fn(T, T) -> Bool) -> Bool {
  every items in lists { is_in_order(items, before) }
}
