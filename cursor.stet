// A bracket that only hands out the sources in a range of keys.
//
// A list counts as having run out when it has no more in the range. If what's beyond went on
// competing, a NaN there could beat the other lists' items, and end the read too soon.

import ./bracket { Bracket }
import ./range { Bound, Checked }
import ./source { Source, item_at }

pub type Cursor<T> {
  // This is borrowed, since a copy of the comparison would copy the arguments stored with it.
  pub readonly checked: read Checked<T>,
  bracket: Bracket<T>,
  // For each list, the position of its first item that's beyond the range.
  ends: List<Size>,
}

pub fn Cursor.new(checked: Checked<T>, start: Bound<T>, end: Bound<T>) -> Cursor<T> {
  from checked

  starts = checked.starts(start)
  ends = checked.ends(end)
  var fronts = List<Size>()
  for list, items in checked.lists {
    fronts.push(if starts[list] < ends[list] { starts[list] } else { items.size })
  }

  Cursor { checked, bracket: Bracket.starting_at(checked.lists, fronts, checked.before), ends }
}

// Returns where the next item is and moves past it, or returns none if the range has run out.
pub fn Cursor.pop(edit self) -> Source? {
  next = try @bracket.peek()
  if next.position + 1 < @ends[next.list] {
    @bracket.pop(@checked.before)
  } else {
    @bracket.pop_last(@checked.before)
  }
}

// Pops every entry that has the next key, and returns their sources, oldest first.
pub fn Cursor.pop_key(edit self) -> List<Source>? {
  first = try @pop()
  oldest = item_at(@checked.lists, first)
  var sources: List<Source> = [first]
  while @next_ties_with(oldest) and @pop() is some(source) { sources.push(source) }
  sources
}

// Whether the range's next item has the same key as one that was already popped.
pub fn Cursor.next_ties_with(self, popped: T) -> Bool {
  @bracket.next_ties_with(popped, @checked.before)
}
