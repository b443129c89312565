// What the claims say of a list that isn't sorted.

part of input

// Whether this item is out of order, and none before it is, in its own list or an earlier one.
pub spec fn is_first_fault<T>(lists: [List<T>], fault: Unsorted, before: fn(T, T) -> Bool) -> Bool {
  fault.list < lists.size
    and 1 <= fault.position < lists[fault.list].size
    and before(lists[fault.list][fault.position], lists[fault.list][fault.position - 1])
    and is_in_order(lists[fault.list][..fault.position], before)
    and every list in 0..fault.list { is_in_order(lists[list], before) }
}
