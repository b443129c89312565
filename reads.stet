// Reads a range of keys a piece at a time, from lists that are checked just once.
//
// However a read is cut into pieces, together they're the whole merge's results for the keys in its
// range. A piece has exactly as many results as were asked for, unless the range runs out.

part of tournament

// One end of a range: `:included(item)`, `:excluded(item)` or `:open`. Only the item's key counts,
// and it needn't be in any list. Start and end follow the comparison's order, and a start that's
// after the end gives no results.
pub type Bound<T> = range.Bound<T>

// Lists that are ready for any number of reads. It borrows them, so they can't change meanwhile.
pub type Prepared<T> { checked: Checked<T> }

// Makes the checks that a merge makes before its first item, and copies no item.
//
// The comparison is kept for the reads, so it has to be a named function and not a closure.
pub fn prepare<T>(lists: [List<T>], take before: fn(T, T) -> Bool) -> Prepared<T> fails Unsorted {
  Prepared { checked: Checked.new(lists, before) }
}

pub type KeepAllRead<T> { cursor: Cursor<T> }

// Starts a read of what `keep_all` gives for the keys from `start` to `end`.
pub fn Prepared.keep_all(self, start: Bound<T>, end: Bound<T>) -> KeepAllRead<T> {
  from self

  KeepAllRead { cursor: Cursor.new(@checked, start, end) }
}

// Returns the next `count` results. The piece may end among equal keys.
pub fn KeepAllRead.next<T: Copy>(edit self, count: Int) -> List<Merged<T>> {
  require count >= 0

  var piece = List<Merged<T>>()
  while piece.size < count and @cursor.pop() is some(source) {
    piece.push(Merged { item: item_at(@cursor.checked.lists, source), source })
  }

  piece
}

pub type KeepNewestRead<T> { cursor: Cursor<T>, is_deletion: fn(T) -> Bool }

// Starts a read of what `keep_newest` gives for the keys from `start` to `end`. `is_deletion` is
// kept for all its pieces, so it has to be a named function.
pub fn Prepared.keep_newest(
  self,
  start: Bound<T>,
  end: Bound<T>,
  take is_deletion: fn(T) -> Bool,
) -> KeepNewestRead<T> {
  from self

  KeepNewestRead { cursor: Cursor.new(@checked, start, end), is_deletion }
}

// Returns the next `count` results. Hidden entries and deleted keys don't count.
pub fn KeepNewestRead.next<T: Copy>(edit self, count: Int) -> List<Merged<T>> {
  require count >= 0

  var piece = List<Merged<T>>()
  while piece.size < count and @cursor.pop() is some(source) {
    item = item_at(@cursor.checked.lists, source)
    is_hidden = @cursor.next_ties_with(item)
    if not is_hidden and not @is_deletion(item) { piece.push(Merged { item, source }) }
  }

  piece
}
