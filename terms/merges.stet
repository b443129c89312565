// What the claims in tournament.stet say of a whole merge's result.

part of tournament

// Whether each item is the one that the lists have at its source.
pub spec fn has_true_sources<T>(merged: [Merged<T>], lists: [List<T>]) -> Bool {
  every each in merged {
    is_in(lists, each.source)
      and identical(each.item, lists[each.source.list][each.source.position])
  }
}

// How many of the items came from this source.
pub spec fn times_in<T>(merged: [Merged<T>], source: Source) -> Int {
  merged.count(each => each.source == source)
}

pub spec fn is_stably_sorted<T>(
  merged: [Merged<T>],
  lists: [List<T>],
  before: fn(T, T) -> Bool,
) -> Bool {
  every late in 0..merged.size {
    every early in 0..late {
      precedes(lists, merged[early].source, merged[late].source, before)
    }
  }
}

// Whether this entry is the newest for its key, and isn't a deletion marker.
pub spec fn survives<T>(
  lists: [List<T>],
  source: Source,
  before: fn(T, T) -> Bool,
  is_deletion: fn(T) -> Bool,
) -> Bool {
  is_newest(lists, source, before) and not is_deletion(lists[source.list][source.position])
}

// How many times this source is listed, among all the items.
pub spec fn times_listed<T>(merged: [Combined<T>], source: Source) -> Int {
  merged.sum(each => each.sources.count_of(source))
}

// Whether the items' keys strictly rise, and each item's sources are entries with its key.
pub spec fn is_grouped_by_key<T>(
  merged: [Combined<T>],
  lists: [List<T>],
  before: fn(T, T) -> Bool,
) -> Bool {
  (every each in merged { is_group(each.sources, each.item, lists, before) })
    and every late in 0..merged.size {
      every early in 0..late { before(merged[early].item, merged[late].item) }
    }
}

// Whether these are one or more entries that have the item's key, oldest first.
pub spec fn is_group<T>(
  sources: [Source],
  item: T,
  lists: [List<T>],
  before: fn(T, T) -> Bool,
) -> Bool {
  sources.size >= 1
    and (every source in sources {
      is_in(lists, source) and are_tied(item, lists[source.list][source.position], before)
    })
    and every at in 1..sources.size { is_older(sources[at - 1], sources[at]) }
}

// Whether the item is what `add` builds from the entries at these sources.
pub spec fn is_fold<T: Copy, E>(
  item: T,
  sources: [Source],
  lists: [List<T>],
  add: fn(edit T, T) fails E,
) -> Bool {
  folded(sources, lists, add) is some(total) and identical(item, total)
}

// The first of these entries with each later one added in turn, or none if `add` fails.
pub spec fn folded<T: Copy, E>(
  sources: [Source],
  lists: [List<T>],
  add: fn(edit T, T) fails E,
) -> T? {
  decreases sources.size

  last = try sources.last()
  if not is_in(lists, last) { return none }
  entry = lists[last.list][last.position]
  if sources.size == 1 { return entry }
  added(try folded(sources[..sources.size - 1], lists, add), entry, add)
}

// A claim can't call a function that edits its argument, so it calls `add` through this.
fn added<T: Copy, E>(total: T, next: T, add: fn(edit T, T) fails E) -> T? {
  var sum = copy total
  add(edit sum, next) catch _ { return none }
  sum
}
