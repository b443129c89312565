// Why a search of a sorted list finds all the items that tie with a key.

part of range

// If neighbors are in order, so are any two.
proof fn sorted_pairwise<T>(items: [T], before: fn(T, T) -> Bool) {
  claim if is_valid_order(before) and is_in_order(items, before) {
    every late in 0..items.size {
      every early in 0..late { not before(items[late], items[early]) }
    }
  }
}
