// What the claims in bracket.stet say of a bracket and its matches.

part of bracket

// Whether the results that the bracket holds are those that this comparison gives.
//
// The claims here have this as a condition. As a `proved require` or a claim on the type, every
// program that imports the package would have to prove it again for its own comparison.
pub spec fn Bracket.is_ready(self, before: fn(T, T) -> Bool) -> Bool {
  is_all_played(@lists, @fronts, @winners, before)
}

// Whether the lists have an item here that hasn't been popped yet.
pub spec fn Bracket.is_left(self, source: Source) -> Bool {
  is_in(@lists, source) and source.list < @fronts.size and source.position >= @fronts[source.list]
}

// How many items haven't been popped yet.
pub spec fn Bracket.left_count(self) -> Int { left_in_first(@lists, @fronts, @lists.size) }

// Whether a stable sort puts this item ahead of all that are left.
pub spec fn Bracket.has_passed(self, source: Source, before: fn(T, T) -> Bool) -> Bool {
  every other: Source {
    if @is_left(other) { precedes(@lists, source, other, before) }
  }
}

// Whether this item's key comes strictly before those of all that are left.
pub spec fn Bracket.has_passed_key(self, item: T, before: fn(T, T) -> Bool) -> Bool {
  every other: Source {
    if @is_left(other) { before(item, @lists[other.list][other.position]) }
  }
}

// Whether the item is in the same list as a popped one that was the last ahead of that list's end.
pub spec fn is_dropped(source: Source, popped: Source?, ends: [Size]?) -> Bool {
  popped is some(last)
    and source.list == last.list
    and ends is some(limits)
    and last.list < limits.size
    and last.position + 1 >= limits[last.list]
}

// The tables have the right sizes, each leaf holds its own list, and each node holds some list.
spec fn is_laid_out<T>(lists: [List<T>], fronts: [Size], winners: [Size]) -> Bool {
  fronts.size == lists.size
    and winners.size == 2 * lists.size
    and (every node in 0..winners.size { winners[node] < lists.size })
    and every node in lists.size..winners.size { winners[node] == node - lists.size }
}

spec fn has_front<T>(lists: [List<T>], fronts: [Size], list: Int) -> Bool {
  0 <= list < lists.size and list < fronts.size and fronts[list] < lists[list].size
}

// Whether one list's front item has to come out ahead of another's. A list that has run out loses.
spec fn beats<T>(
  lists: [List<T>],
  fronts: [Size],
  one: Int,
  other: Int,
  before: fn(T, T) -> Bool,
) -> Bool {
  has_front(lists, fronts, one)
    and (not has_front(lists, fronts, other)
      or if one < other {
        not before(lists[other][fronts[other]], lists[one][fronts[one]])
      } else {
        before(lists[one][fronts[one]], lists[other][fronts[other]])
      })
}

spec fn winner_of<T>(
  lists: [List<T>],
  fronts: [Size],
  one: Int,
  other: Int,
  before: fn(T, T) -> Bool,
) -> Int {
  if beats(lists, fronts, max(one, other), min(one, other), before) {
    max(one, other)
  } else {
    min(one, other)
  }
}

// Whether a node holds the winner of the match between its two children.
spec fn is_played<T>(
  lists: [List<T>],
  fronts: [Size],
  winners: [Size],
  node: Int,
  before: fn(T, T) -> Bool,
) -> Bool {
  0 <= node
    and 2 * node + 1 < winners.size
    and winners[node] == winner_of(lists, fronts, winners[2 * node], winners[2 * node + 1], before)
}

spec fn is_all_played<T>(
  lists: [List<T>],
  fronts: [Size],
  winners: [Size],
  before: fn(T, T) -> Bool,
) -> Bool {
  is_laid_out(lists, fronts, winners)
    and every node in 1..lists.size { is_played(lists, fronts, winners, node, before) }
}

// Whether a node is on the path from `start` up to the final, both included.
spec fn is_on_path(node: Int, start: Int) -> Bool {
  decreases max(start, 0)
  claim if result { 1 <= node <= start }

  start >= 1 and (node == start or is_on_path(node, start / 2))
}

// Whether every match has been played, apart from those above `start`.
spec fn is_played_off_path<T>(
  lists: [List<T>],
  fronts: [Size],
  winners: [Size],
  start: Int,
  before: fn(T, T) -> Bool,
) -> Bool {
  is_laid_out(lists, fronts, winners) and every node in 1..lists.size {
    is_on_path(node, start / 2) or is_played(lists, fronts, winners, node, before)
  }
}

// How many items the first `count` lists have left.
spec fn left_in_first<T>(lists: [List<T>], fronts: [Size], count: Int) -> Int {
  decreases max(count, 0)
  claim result >= 0

  last = count - 1
  if count <= 0 { return 0 }
  in_last = if has_front(lists, fronts, last) { lists[last].size - fronts[last] } else { 0 }
  left_in_first(lists, fronts, last) + in_last
}
