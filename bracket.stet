// A knockout bracket in which the lists' front items compete. It hands out every item's source in
// merged order, and an earlier list wins a tie.
//
// The bracket is a binary tree in one list. Node 1 is the final, node n is the match between nodes
// 2n and 2n + 1, and with k lists, node k + i is the leaf for list i. That works for any k.

import ./source { Source, item_at }

// Hundreds of lists are more than a processor reads ahead in by itself.
const prefetch_distance = 8

pub type Bracket<T> {
  lists: [List<T>],
  // The position of each list's front item, or the list's size once it has run out.
  fronts: List<Size>,
  // The list that won at each node. Node 0 isn't used.
  winners: List<Size>,
}

// Plays every match once. Every later call has to be given the same comparison.
pub fn Bracket.new(lists: [List<T>], before: fn(T, T) -> Bool) -> Bracket<T> {
  fronts = List<Size>.filled(lists.size, 0)
  var winners = List<Size>.filled(2 * lists.size, 0)
  for list in 0..lists.size { winners[lists.size + list] = list }
  for node in reverse 1..lists.size {
    winners[node] = play(lists, fronts, winners[2 * node], winners[2 * node + 1], before)
  }

  Bracket { lists, fronts, winners }
}

// Returns where the next item is, or none if every list has run out.
pub fn Bracket.peek(self) -> Source? {
  if @lists.is_empty() { return none }
  list = @winners[1]
  if @fronts[list] < @lists[list].size { Source { list, position: @fronts[list] } } else { none }
}

// Returns what `peek` would, and moves past that item.
pub fn Bracket.pop(edit self, before: fn(T, T) -> Bool) -> Source? {
  source = try @peek()
  @fronts[source.list] += 1
  @lists[source.list].prefetch(source.position + prefetch_distance)
  replay(@lists, @fronts, edit @winners, source.list, before)
  source
}

// Whether the next item has the same key as one that was already popped. The next can't come before
// that one, so one comparison is enough.
pub fn Bracket.next_ties_with(self, popped: T, before: fn(T, T) -> Bool) -> Bool {
  @peek() is some(next) and not before(popped, item_at(@lists, next))
}

// Plays the matches from one list's leaf up to the final. No other result can have changed.
fn replay<T>(
  lists: [List<T>],
  fronts: [Size],
  edit winners: [Size],
  list: Size,
  before: fn(T, T) -> Bool,
) {
  var node = lists.size + list, winner = list
  while node > 1 {
    winner = play(lists, fronts, winner, winners[node ^ 1], before)
    node /= 2
    winners[node] = winner
  }
}

// Returns the winner of a match between two lists, with at most one comparison.
fn play<T>(
  lists: [List<T>],
  fronts: [Size],
  one: Size,
  other: Size,
  before: fn(T, T) -> Bool,
) -> Size {
  older = min(one, other)
  newer = max(one, other)
  if fronts[newer] >= lists[newer].size { return older }
  if fronts[older] >= lists[older].size { return newer }

  // The result is hard to predict, so arithmetic is faster here than an `if`.
  older + (newer - older) * Int(before(lists[newer][fronts[newer]], lists[older][fronts[older]]))
}
