// A bracket that only hands out the sources in a range of keys.

import ./bracket { Bracket }
import ./range { Bound, Checked }
import ./source { Source, item_at }

pub type Cursor<T> {
  // This is borrowed, since a copy of the comparison would copy the arguments stored with it.
  pub readonly checked: read Checked<T>,
  bracket: Bracket<T>,
  // For each list, the position of its first item that's beyond the range.
  ends: List<Size>,
}

pub fn Cursor.new(checked: Checked<T>, start: Bound<T>, end: Bound<T>) -> Cursor<T> {
  from checked

  bracket = Bracket.starting_at(checked.lists, checked.starts(start), checked.before)
  Cursor { checked, bracket, ends: checked.ends(end) }
}

// Returns where the next item is and moves past it, or returns none if the range has run out.
pub fn Cursor.pop(edit self) -> Source? {
  if not @has_next() { return none }
  @bracket.pop(@checked.before)
}

// Pops every entry that has the next key, and returns their sources, oldest first.
pub fn Cursor.pop_key(edit self) -> List<Source>? {
  first = try @pop()
  oldest = item_at(@checked.lists, first)
  var sources: List<Source> = [first]
  while @next_ties_with(oldest) and @pop() is some(source) { sources.push(source) }
  sources
}

// Whether the range's next item has the same key as one that was already popped.
pub fn Cursor.next_ties_with(self, popped: T) -> Bool {
  @has_next() and @bracket.next_ties_with(popped, @checked.before)
}

// If the bracket's winner is beyond the range, so is everything that it beat.
fn Cursor.has_next(self) -> Bool {
  @bracket.peek() is some(next) and next.position < @ends[next.list]
}
