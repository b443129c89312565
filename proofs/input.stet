// Why the search for two keys that differ misses none of the pairs that it's meant to try.

part of input

spec fn is_before<T>(lists: [List<T>], a: Source, b: Source, before: fn(T, T) -> Bool) -> Bool {
  is_in(lists, a)
    and is_in(lists, b)
    and before(lists[a.list][a.position], lists[b.list][b.position])
}

// Whether no item ahead of `end` differs from the very first or the previous, and `first` and
// `previous` are those that the item at `end` has to meet.
spec fn has_searched<T>(
  lists: [List<T>],
  end: Source,
  first: Source,
  previous: Source,
  before: fn(T, T) -> Bool,
) -> Bool {
  opaque

  is_very_first(lists, first)
    and (if is_older(first, end) { is_just_ahead(lists, previous, end) } else { previous == first })
    and every a: Source {
      every b: Source {
        if is_older(b, end) and is_tried_with(lists, a, b) { have_equal_keys(lists, a, b, before) }
      }
    }
}

proof fn one_more_searched<T>(
  lists: [List<T>],
  here: Source,
  first: Source,
  previous: Source,
  before: fn(T, T) -> Bool,
) {
  require has_searched(lists, here, first, previous, before)
  require have_equal_keys(lists, first, here, before),
    have_equal_keys(lists, previous, here, before)
  claim has_searched(
    lists,
    Source { list: here.list, position: here.position + 1 },
    first,
    here,
    before,
  )
}
