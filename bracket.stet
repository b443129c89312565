// A knockout bracket in which the lists' front items compete. It hands out every item's source in
// merged order, and an earlier list wins a tie.
//
// The bracket is a binary tree in one list. Node 1 is the final, node n is the match between nodes
// 2n and 2n + 1, and with k lists, node k + i is the leaf for list i. That works for any k.
//
// A program that claims that its merge never panics has to prove each index here again. So the
// clauses of `Bracket`, `replay` and `play` say outright what keeps them in range, although
// `is_ready` says as much. A proof by way of that brings in the program's records and comparison,
// which makes it slow, and has it refused for some records.

part proofs/bracket, terms/bracket

import ./comparison { Ties, report }
import ./source { Source, item_at }
import ./terms/lists { can_merge, is_in, is_in_order, is_valid_order, precedes }

// Hundreds of lists are more than a processor reads ahead in by itself.
const prefetch_distance = 8

pub type Bracket<T> {
  pub readonly lists: [List<T>],
  // The position of each list's front item, or the list's size once it has run out.
  pub readonly fronts: List<Size>,
  // The list that won at each node. Node 0 isn't used.
  winners: List<Size>,
  // Sees every item that's popped.
  ties: Ties<T>,
} where fronts.size == lists.size and winners.size == 2 * lists.size
  // As a `where`, this would cost a development build a look at every list for each item.
  claim every winner in @winners { winner < @lists.size }

// Plays every match once. Every later call has to be given the same comparison.
pub fn Bracket.new(lists: [List<T>], before: fn(T, T) -> Bool) -> Bracket<T> {
  claim result.is_ready(before) and identical(result.lists, lists)
  claim every source: Source { result.is_left(source) == is_in(lists, source) }

  Bracket.starting_at(lists, List<Size>.filled(lists.size, 0), before)
}

// The same, but leaves out each list's items ahead of its position in `fronts`.
pub fn Bracket.starting_at(
  lists: [List<T>],
  take fronts: List<Size>,
  before: fn(T, T) -> Bool,
) -> Bracket<T> {
  require fronts.size == lists.size
  claim result.is_ready(before) and identical(result.lists, lists)
  claim every source: Source {
    result.is_left(source) == (is_in(lists, source) and source.position >= fronts[source.list])
  }

  var winners = List<Size>.filled(2 * lists.size, 0)
  for list in 0..lists.size {
    // This is for the type's claim, and for what `play` requires.
    invariant every winner in winners { winner < lists.size }

    winners[lists.size + list] = list
  }

  for node in reverse 1..lists.size {
    // The last matches are played first, so each one finds the two below it settled.
    invariant every done in node..lists.size { is_played(lists, fronts, winners, done, before) }

    // As above.
    invariant every winner in winners { winner < lists.size }

    winners[node] = play(lists, fronts, winners[2 * node], winners[2 * node + 1], before)
  }

  Bracket { lists, fronts, winners, ties: Ties.new() }
}

// Returns where the next item is, or none if every list has run out.
pub fn Bracket.peek(self) -> Source? {
  if @lists.is_empty() { return none }
  list = @winners[1]
  if @fronts[list] < @lists[list].size { Source { list, position: @fronts[list] } } else { none }
}

// Returns what `peek` would, and moves past that item. Panics if `ties` refuses it.
//
// A read passes `ends`, the position in each list where its range stops. A list that gets there has
// the rest of its items dropped. Without `inline`, a read takes up to a tenth more instructions.
pub inline fn Bracket.pop(edit self, before: fn(T, T) -> Bool, ends: [Size]? = none) -> Source? {
  spec was_ready = (old self).is_ready(before)

  claim identical(@lists, old @lists)
  claim if was_ready { @is_ready(before) and result == (old self).peek() }

  // The claims with `ends` are apart from those without, which makes an importer's proof quicker.
  claim if was_ready and ends is none {
    @left_count() == (old self).left_count() - Int(result is not none)
  }

  claim if was_ready and ends is none {
    every other: Source {
      @is_left(other) == ((old self).is_left(other) and result != other)
    }
  }

  claim if was_ready and ends is not none {
    @left_count() <= (old self).left_count() - Int(result is not none) and every other: Source {
      @is_left(other)
        == ((old self).is_left(other) and result != other and not is_dropped(other, result, ends))
    }
  }

  claim if was_ready {
    match result {
      some(popped) => (old self).is_left(popped)
      none => every other: Source { not @is_left(other) }
    }
  }

  claim if was_ready and result is some(popped) and can_merge(@lists, before) {
    @has_passed(popped, before)
  }

  proof if was_ready { peek_is_first(self, before) }
  source = try @peek()
  if @ties.admit(item_at(@lists, source), before) is some(misuse) { report(misuse) }
  @fronts[source.list] += 1
  if ends is some(limits) and @fronts[source.list] >= limits[source.list] {
    @fronts[source.list] = @lists[source.list].size
  }

  @lists[source.list].prefetch(source.position + prefetch_distance)
  proof if was_ready {
    only_its_path_changes(@lists, old @fronts, @fronts, @winners, source.list, before)
  }

  replay(@lists, @fronts, edit @winners, source.list, before)
  source
}

// Whether the next item has the same key as one that was already popped. The next can't come before
// that one, so one comparison is enough.
pub fn Bracket.next_ties_with(self, popped: T, before: fn(T, T) -> Bool) -> Bool {
  @peek() is some(next) and not before(popped, item_at(@lists, next))
}

// Plays the matches from one list's leaf up to the final. No other result can have changed.
// This and `play` are `inline` to make up for testing their contracts in a development build.
inline fn replay<T>(
  lists: [List<T>],
  fronts: [Size],
  edit winners: [Size],
  list: Size,
  before: fn(T, T) -> Bool,
) {
  require fronts.size == lists.size, winners.size == 2 * lists.size, list < lists.size
  proved require every each in winners { each < lists.size }

  spec is_only_path_stale =
    is_played_off_path(lists, fronts, old winners, lists.size + list, before)

  claim every each in winners { each < lists.size }
  claim if is_only_path_stale { is_all_played(lists, fronts, winners, before) }

  var node = lists.size + list, winner = list
  while node > 1 {
    // This has no condition, so that an importer proves the indexes without the matches' results.
    invariant node < winners.size and winner < lists.size

    // The same goes for this, which an importer's proof would otherwise have to find for itself.
    invariant every each in winners { each < lists.size }

    invariant if is_only_path_stale { node >= 1 and winners[node] == winner }
    invariant if is_only_path_stale { is_played_off_path(lists, fronts, winners, node, before) }

    prove node ^ 1 == if node % 2 == 0 { node + 1 } else { node - 1 }
    winner = play(lists, fronts, winner, winners[node ^ 1], before)
    node /= 2
    winners[node] = winner
  }
}

// Returns the winner of a match between two lists, with at most one comparison.
inline fn play<T>(
  lists: [List<T>],
  fronts: [Size],
  one: Size,
  other: Size,
  before: fn(T, T) -> Bool,
) -> Size {
  // To test the two lists one by one would add up to 7% to the instructions for a read.
  require fronts.size == lists.size, max(one, other) < lists.size
  claim result < lists.size
  claim result == winner_of(lists, fronts, one, other, before)

  older = min(one, other)
  newer = max(one, other)
  if fronts[newer] >= lists[newer].size { return older }
  if fronts[older] >= lists[older].size { return newer }

  // The result is hard to predict, so arithmetic is faster here than an `if`.
  older + (newer - older) * Int(before(lists[newer][fronts[newer]], lists[older][fronts[older]]))
}
