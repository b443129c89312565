// A bracket that only hands out the sources in a range of keys.

import ./bracket { Bracket }
import ./range { Bound, Checked }
import ./source { Source }

pub type Cursor<T> {
  // This is borrowed, since a copy of the comparison would copy the arguments stored with it.
  pub readonly checked: read Checked<T>,
  bracket: Bracket<T>,
  // For each list, the position of its first item that's beyond the range.
  ends: List<Size>,
}

pub fn Cursor.new(checked: Checked<T>, start: Bound<T>, end: Bound<T>) -> Cursor<T> {
  from checked

  bracket = Bracket.starting_at(checked.lists, checked.starts(start), checked.before)
  Cursor { checked, bracket, ends: checked.ends(end) }
}

// Returns where the next item is and moves past it, or returns none if the range has run out.
pub fn Cursor.pop(edit self) -> Source? {
  // If the winner is beyond the range, so is everything that it beat.
  next = try @bracket.peek()
  if next.position >= @ends[next.list] { return none }
  @bracket.pop(@checked.before)
}
