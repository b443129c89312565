// Reads a range of keys a piece at a time, from lists that are checked just once.
//
// However a read is cut into pieces, together they're the whole merge's results for the keys in its
// range. A piece has exactly as many results as were asked for, unless the range runs out.
//
// A read may be started with `is_expired`, and then passes over the entries that it's true of. It's
// kept for all the pieces, so it has to be a named function, such as `has_expired(_, now)`.
// Each read copies the arguments that are stored with its tests, so put a large one in a `Frozen`.

part of tournament

// One end of a range: `:included(item)`, `:excluded(item)` or `:open`. Only the item's key counts,
// and it needn't be in any list. Start and end follow the comparison's order, and a start that's
// after the end gives no results.
pub type Bound<T> = range.Bound<T>

// Lists that are ready for any number of reads. It borrows them, so they can't change meanwhile.
pub type Prepared<T> { checked: Checked<T> }

// Makes the checks that a merge makes before its first item, and then panics if a merge of any one
// list alone would. It copies no item.
//
// The comparison is kept for the reads, so it has to be a named function and not a closure.
pub fn prepare<T>(lists: [List<T>], take before: fn(T, T) -> Bool) -> Prepared<T> fails Unsorted {
  // Exactly the unsorted inputs are refused, each with its first fault.
  claim (fails Unsorted) == not are_sorted(lists, before)
  claim if fails Unsorted(fault) { is_first_fault(lists, fault, before) }

  // Nothing is prepared with `<=`, or with a NaN that the other keys give away.
  claim if succeeds { shows_no_misuse(lists, before) }

  Prepared { checked: Checked.new(lists, before) }
}

pub type KeepAllRead<T> { internal readonly cursor: Cursor<T> }
  claim every method { @cursor.is_same_read(old @cursor) }

// Starts a read of what `keep_all` gives for the keys from `start` to `end`.
pub fn Prepared.keep_all(
  self,
  start: Bound<T>,
  end: Bound<T>,
  take is_expired: (fn(T) -> Bool)? = none,
) -> KeepAllRead<T> {
  from self

  KeepAllRead { cursor: Cursor.new(@checked, start, end, is_expired) }
}

// Returns the next `count` results. The piece may end among equal keys.
pub fn KeepAllRead.next<T: Copy>(edit self, count: Int) -> List<Merged<T>> {
  require count >= 0

  spec was = old @cursor

  claim if was.is_ready() { @has_given(result, was) }
  claim if was.is_ready() { is_full(result.size, count, @cursor.has_run_out()) }

  var piece = List<Merged<T>>()
  while piece.size < count and @cursor.pop() is some(source) {
    decreases @cursor.most_left()
    invariant @cursor.is_same_read(was)
    invariant if was.is_ready() { @has_given(piece, was) }

    // Without these, proving that a request can't panic takes a long search.
    invariant piece.size <= count
    invariant if was.is_ready() { @cursor.is_ready() }

    item = item_at(@cursor.checked.lists, source)
    if not @cursor.has_expired(source) { piece.push(Merged { item, source }) }
  }

  piece
}

pub type KeepNewestRead<T> {
  internal readonly cursor: Cursor<T>,
  internal readonly is_deletion: fn(T) -> Bool,
}
  claim every method { @cursor.is_same_read(old @cursor) }
  claim every method { identical(@is_deletion, old @is_deletion) }

// Starts a read of what `keep_newest` gives for the keys from `start` to `end`. `is_deletion` is
// kept for all its pieces, so it has to be a named function.
//
// If a key's newest entry has expired, the key is left out. Going back to an older entry would
// bring back a value that was replaced or deleted. So would replacing only some of your lists by
// what a read with an expiry test gives.
pub fn Prepared.keep_newest(
  self,
  start: Bound<T>,
  end: Bound<T>,
  take is_deletion: fn(T) -> Bool,
  take is_expired: (fn(T) -> Bool)? = none,
) -> KeepNewestRead<T> {
  from self

  KeepNewestRead { cursor: Cursor.new(@checked, start, end, is_expired), is_deletion }
}

// Returns the next `count` results. Hidden entries, expired entries and deleted keys don't count.
pub fn KeepNewestRead.next<T: Copy>(edit self, count: Int) -> List<Merged<T>> {
  require count >= 0

  spec was = old @cursor
  spec had_newer_entries = was.pops_in_order() and was.has_newer_entries()

  claim if was.is_ready() {
    @cursor.is_ready() and is_full(result.size, count, @cursor.has_run_out())
  }

  claim if had_newer_entries { @has_given(result, was) and @cursor.has_newer_entries() }

  var piece = List<Merged<T>>()
  while piece.size < count and @cursor.pop() is some(source) {
    decreases @cursor.most_left()
    invariant @cursor.is_same_read(was)
    invariant piece.size <= count
    invariant if was.is_ready() { @cursor.is_ready() }
    invariant if had_newer_entries { @cursor.has_newer_entries() }
    invariant if had_newer_entries { @has_given(piece, was) }

    item = item_at(@cursor.checked.lists, source)
    is_hidden = @cursor.next_ties_with(item)
    prove if had_newer_entries {
      is_hidden != is_newest(was.checked.lists, source, was.checked.before)
    }

    if not is_hidden and not @cursor.has_expired(source) and not @is_deletion(item) {
      piece.push(Merged { item, source })
    }
  }

  piece
}

pub type CombineRead<T> {
  internal readonly cursor: Cursor<T>,
  // The live sources of each key that the cursor has passed, but that hasn't been handed out. They
  // wait here after a failure, since a copy of the bracket to go back to would cost a look at every
  // list.
  waiting: Deque<List<Source>>,
  // The last item that was handed out, which the next has to come after.
  previous: T?,
}
  claim every method { @cursor.is_same_read(old @cursor) }

// Starts a read of what `combine` gives for the keys from `start` to `end`. An expired entry is no
// part of a total or of its sources.
pub fn Prepared.combine(
  self,
  start: Bound<T>,
  end: Bound<T>,
  take is_expired: (fn(T) -> Bool)? = none,
) -> CombineRead<T> {
  from self

  CombineRead {
    cursor: Cursor.new(@checked, start, end, is_expired),
    waiting: Deque(),
    previous: none,
  }
}

// Returns the next `count` results, and only calls `add` for their keys. If `add` fails, so does
// this request, and the read stays where it was.
//
// `add` is given each time because a function that's kept can't fail with its caller's own type.
// If it can fail with `Unsorted`, this doesn't build, and `next_merging` is the one to call.
pub fn CombineRead.next<T: Copy, E>(
  edit self,
  count: Int,
  add: fn(edit T, T) fails E,
) -> List<Combined<T>> fails E {
  require count >= 0

  spec was = old self

  claim if was.has_keys_in_line() { @has_keys_in_line() }

  // A request that fails uses nothing up.
  claim if was.has_keys_in_line() and fails {
    every source: Source { @is_due(source) == was.is_due(source) }
  }

  claim if was.has_keys_in_line() and succeeds { is_full(result.size, count, @has_run_out()) }
  claim if was.has_keys_in_line() and succeeds { @has_given(result, was) }
  claim if was.has_keys_in_line() and succeeds {
    every each in result { is_result(each.item, each.sources, was.cursor, add) }
  }

  refuse_to_build_if_unsorted_in<E>()
  checked = @cursor.checked
  var items = List<T>()
  while items.size < count {
    decreases count - items.size
    invariant @cursor.is_same_read(was.cursor)
    invariant items.size <= min(count, @waiting.size)
    invariant if was.has_keys_in_line() { @has_keys_in_line() }
    invariant if was.has_keys_in_line() {
      every source: Source { @is_due(source) == was.is_due(source) }
    }

    invariant if was.has_keys_in_line() {
      every at, item in items { is_result(item, @waiting[at], was.cursor, add) }
    }

    if items.size == @waiting.size and not @queue_next_key() { break }
    sources = @waiting[items.size]
    item = fold(sources, checked.lists, add)
    previous: read T? = if items.is_empty() { @previous } else { items.last() }
    check_key_kept(item, item_at(checked.lists, sources[0]), sources.size, previous, checked.before)
    items.push(item)
  }

  // Nothing can fail now, so the read moves on.
  @hand_out(items)
}

// The same as `next`, for an `add` that makes a merge of its own. If that fails with `Unsorted`,
// this fails with `UnsortedInAdd`. Any other failure of `add` is passed on as it is.
pub fn CombineRead.next_merging<T: Copy, E>(
  edit self,
  count: Int,
  add: fn(edit T, T) fails Unsorted | UnsortedInAdd | E,
) -> List<Combined<T>> fails UnsortedInAdd | E {
  require count >= 0

  @next(count, (edit total, next) => call_merging(add, edit total, next))
}

// Moves the cursor's next key to the end of those that are waiting. Returns false if there's none.
inline fn CombineRead.queue_next_key(edit self) -> Bool {
  spec was = old self

  claim @waiting.size == was.waiting.size + Int(result)
  claim every at in 0..was.waiting.size { identical(@waiting[at], was.waiting[at]) }
  claim if was.has_keys_in_line() { result or @cursor.has_run_out() }
  claim if was.has_keys_in_line() {
    every source: Source { @is_due(source) == was.is_due(source) }
  }

  claim if was.has_keys_in_line() { @has_keys_in_line() }

  sources = @cursor.pop_key() else return false
  spec popped = sources
  @waiting.push_back(sources)
  prove identical(@waiting[was.waiting.size], popped)

  true
}

// Gives each item the sources of the key that it was built for, which is then no longer waiting.
fn CombineRead.hand_out<T: Copy>(edit self, take items: List<T>) -> List<Combined<T>> {
  spec was = old self
  spec are_next_keys = was.has_keys_in_line() and was.has_waiting(old items)

  claim identical(@cursor, was.cursor) and result.size == (old items).size
  claim @waiting.size == was.waiting.size - result.size
  claim every at, each in result {
    at < was.waiting.size
      and identical(each.item, (old items)[at])
      and identical(each.sources, was.waiting[at])
  }

  claim if are_next_keys { @has_keys_in_line() }
  claim if are_next_keys { @has_given(result, was) }

  if items.last() is some(last) { @previous = last }
  var piece = List<Combined<T>>()
  for at, item in take items {
    invariant piece.size == at and @waiting.size == was.waiting.size - at
    invariant every rest in 0..@waiting.size { identical(@waiting[rest], was.waiting[rest + at]) }
    invariant every done, each in piece {
      identical(each.item, (old items)[done]) and identical(each.sources, was.waiting[done])
    }

    piece.push(Combined { item, sources: @waiting.remove(0) })
  }

  prove every source: Source {
    was.is_due(source) == (@is_due(source) or any each in piece { each.sources.has(source) })
  }

  prove if are_next_keys {
    every each in piece { @has_passed_key(each.item) }
  }

  piece
}

// Returns a copy of the first of these entries, with each later one added in turn.
//
// `combine` adds each entry as it's popped. A read pops all of a key's entries first, so that their
// sources can wait if `add` fails.
fn fold<T: Copy, E>(sources: [Source], lists: [List<T>], add: fn(edit T, T) fails E) -> T fails E {
  from lists, add
  claim if succeeds { is_fold(result, sources, lists, add) }

  var item = copy item_at(lists, sources[0])
  for at in 1..sources.size {
    invariant is_fold(item, sources[..at], lists, add)

    add(edit item, item_at(lists, sources[at]))
  }

  item
}
