// Why the bracket's final is won by the first item that's left.

part of bracket

proof fn parent_is_on_path(node: Int, start: Int) {
  require node >= 2, is_on_path(node, start)
  decreases start
  claim is_on_path(node / 2, start / 2)

  if node != start { parent_is_on_path(node, start / 2) }
}

// A list only wins at nodes that are above its own leaf.
proof fn winner_came_from_below<T>(
  lists: [List<T>],
  fronts: [Size],
  winners: [Size],
  node: Int,
  before: fn(T, T) -> Bool,
) {
  require is_all_played(lists, fronts, winners, before), 1 <= node < winners.size
  decreases winners.size - node
  claim is_on_path(node, lists.size + winners[node])

  if node < lists.size {
    child = if winners[node] == winners[2 * node] { 2 * node } else { 2 * node + 1 }
    winner_came_from_below(lists, fronts, winners, child, before)
    parent_is_on_path(child, lists.size + winners[node])
  }
}

// So when one list's front moves, only the matches on its path can change.
proof fn only_its_path_changes<T>(
  lists: [List<T>],
  fronts: [Size],
  moved: [Size],
  winners: [Size],
  list: Int,
  before: fn(T, T) -> Bool,
) {
  require is_all_played(lists, fronts, winners, before), 0 <= list < lists.size
  require moved.size == fronts.size,
    every other in 0..fronts.size { other == list or moved[other] == fronts[other] }
  claim is_played_off_path(lists, moved, winners, lists.size + list, before)

  prove every node in 1..lists.size {
    is_on_path(node, (lists.size + list) / 2) or is_played(lists, moved, winners, node, before)
  } by {
    winner_came_from_below(lists, fronts, winners, 2 * node, before)
    winner_came_from_below(lists, fronts, winners, 2 * node + 1, before)

    // If the list plays in this match, it won one of the two below, so this one is on its path.
    child = if winners[2 * node] == list { 2 * node } else { 2 * node + 1 }
    if winners[child] == list { parent_is_on_path(child, lists.size + list) }
  }
}

// No node's winner beats the final's.
proof fn champion_is_unbeaten<T>(
  lists: [List<T>],
  fronts: [Size],
  winners: [Size],
  node: Int,
  before: fn(T, T) -> Bool,
) {
  require is_all_played(lists, fronts, winners, before), 1 <= node < winners.size
  decreases node
  claim if has_front(lists, fronts, winners[node]) { has_front(lists, fronts, winners[1]) }
  claim if is_valid_order(before) { not beats(lists, fronts, winners[node], winners[1], before) }

  if node > 1 {
    champion_is_unbeaten(lists, fronts, winners, node / 2, before)
  }
}

// `peek` finds an item if any is left, and a stable sort puts it ahead of all the others.
pub proof fn peek_is_first<T>(bracket: Bracket<T>, before: fn(T, T) -> Bool) {
  require bracket.is_ready(before)
  claim if bracket.peek() is some(next) { bracket.is_left(next) }
  claim every other: Source {
    if bracket.is_left(other) {
      bracket.peek() is some(next)
        and if can_merge(bracket.lists, before) {
          other == next or precedes(bracket.lists, next, other, before)
        }
    }
  } by {
    leaf = bracket.lists.size + other.list
    champion_is_unbeaten(bracket.lists, bracket.fronts, bracket.winners, leaf, before)

    // The prover finds this by itself for an Int key, but not for an importer's key of two parts.
    if bracket.peek() is some(next) and can_merge(bracket.lists, before) {
      precedes_the_rest(
        bracket.lists,
        next,
        other.list,
        bracket.fronts[other.list],
        other.position,
        before,
      )
    }
  }
}

// What's ahead of a list's front item is ahead of the rest of that list.
proof fn precedes_the_rest<T>(
  lists: [List<T>],
  first: Source,
  list: Size,
  front: Size,
  position: Size,
  before: fn(T, T) -> Bool,
) {
  require can_merge(lists, before), list < lists.size, front <= position < lists[list].size
  require first == Source { list, position: front }
    or precedes(lists, first, Source { list, position: front }, before)
  decreases position
  claim first == Source { list, position }
    or precedes(lists, first, Source { list, position }, before)

  if position > front {
    precedes_the_rest(lists, first, list, front, position - 1, before)
  }
}
