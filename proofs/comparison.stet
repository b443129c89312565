// Why the search for two keys that differ misses none of the pairs that it's meant to try.

part of comparison

proof fn one_more_searched<T>(
  lists: [List<T>],
  here: Source,
  first: Source,
  previous: Source,
  before: fn(T, T) -> Bool,
) {
  require has_searched(lists, here, first, previous, before)
  require have_equal_keys(lists, first, here, before),
    have_equal_keys(lists, previous, here, before)
  claim has_searched(
    lists,
    Source { list: here.list, position: here.position + 1 },
    first,
    here,
    before,
  )
}
