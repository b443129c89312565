// What the claims in reads.stet say of a read and its pieces.

part of tournament

internal spec fn is_full(size: Int, asked_for: Int, has_run_out: Bool) -> Bool {
  size == asked_for or (size < asked_for and has_run_out)
}

// Whether these are the wanted ones of the entries that a cursor has passed since it was `was`:
// each once, with its true source, in order, and ahead of all that are left.
internal spec fn is_piece<T>(
  piece: [Merged<T>],
  was: Cursor<T>,
  now: Cursor<T>,
  is_wanted: fn(Source) -> Bool,
) -> Bool {
  now.is_ready()
    and has_true_sources(piece, was.checked.lists)
    and (every source: Source { was.is_left(source) or not now.is_left(source) })
    and if is_valid_order(was.checked.before) {
      is_stably_sorted(piece, was.checked.lists, was.checked.before)
        and (every each in piece { now.has_passed(each.source) })
        and every source: Source {
          times_in(piece, source)
            == Int(is_wanted(source) and was.is_left(source) and not now.is_left(source))
        }
    }
}

// The same, for the live entries.
internal spec fn KeepAllRead.has_given(self, piece: [Merged<T>], was: Cursor<T>) -> Bool {
  is_piece(piece, was, @cursor, source => was.is_live(source))
}

// The same, for the live entries that aren't markers, and have no newer entry, live or not.
internal spec fn KeepNewestRead.has_given(self, piece: [Merged<T>], was: Cursor<T>) -> Bool {
  is_piece(
    piece,
    was,
    @cursor,
    source => was.is_live(source)
      and survives(was.checked.lists, source, was.checked.before, @is_deletion),
  )
}

// Whether the range has a live entry here that hasn't been handed out.
internal spec fn CombineRead.is_due(self, source: Source) -> Bool {
  @cursor.is_due(source) or any at in 0..@waiting.size { @waiting[at].has(source) }
}

internal spec fn CombineRead.has_run_out(self) -> Bool {
  every source: Source { not @is_due(source) }
}

// Whether the item's key comes strictly before those of all that are due.
spec fn CombineRead.has_passed_key(self, item: T) -> Bool {
  every source: Source {
    if @is_due(source) {
      is_ahead_of(item, source, @cursor.checked.lists, @cursor.checked.before)
    }
  }
}

// Whether whole keys are waiting, in order, after the previous item and ahead of all that are left.
internal spec fn CombineRead.has_keys_in_line(self) -> Bool {
  lists = @cursor.checked.lists
  @cursor.pops_in_order()
    and @cursor.is_between_keys()
    and (if @previous is some(item) { @has_passed_key(item) })
    and every at in 0..@waiting.size {
      is_whole_key(@waiting[at], lists, @cursor.checked.before, @cursor.is_expired)
        and @cursor.has_passed_key(lists[@waiting[at][0].list][@waiting[at][0].position])
        and every later in at + 1..@waiting.size {
          @waiting[later].size >= 1
            and is_ahead_of(
              lists[@waiting[at][0].list][@waiting[at][0].position],
              @waiting[later][0],
              lists,
              @cursor.checked.before,
            )
        }
    }
}

// Whether the item is what `add` builds from all the live entries that have its key.
internal spec fn is_result<T: Copy, E>(
  item: T,
  sources: [Source],
  cursor: Cursor<T>,
  add: fn(edit T, T) fails E,
) -> Bool {
  lists = cursor.checked.lists
  is_whole_key(sources, lists, cursor.checked.before, cursor.is_expired)
    and are_tied(item, lists[sources[0].list][sources[0].position], cursor.checked.before)
    and is_fold(item, sources, lists, add)
}

// Whether these are the keys that have stopped being due since the read was `was`: each once, in
// order, and ahead of all that still are.
internal spec fn CombineRead.has_given(self, piece: [Combined<T>], was: CombineRead<T>) -> Bool {
  (every each in piece {
    each.sources.size >= 1 and was.is_due(each.sources[0]) and @has_passed_key(each.item)
  })
    and (every late in 0..piece.size {
      every early in 0..late { @cursor.checked.before(piece[early].item, piece[late].item) }
    })
    and every source: Source {
      was.is_due(source) == (@is_due(source) or any each in piece { each.sources.has(source) })
    }
}

// Whether the first keys that are waiting are these items'.
spec fn CombineRead.has_waiting(self, items: [T]) -> Bool {
  lists = @cursor.checked.lists
  items.size <= @waiting.size and every at, item in items {
    @waiting[at].size >= 1
      and is_in(lists, @waiting[at][0])
      and are_tied(
        item,
        lists[@waiting[at][0].list][@waiting[at][0].position],
        @cursor.checked.before,
      )
  }
}
