// What the claims in cursor.stet and reads.stet say of a cursor.

part of cursor

// Whether the cursor goes by the same lists, comparison and expiry test as it did when it was
// `was`.
pub spec fn Cursor.is_same_read(self, was: Cursor<T>) -> Bool {
  identical(@checked, was.checked) and identical(@is_expired, was.is_expired)
}

// As for a bracket, the claims here have this as a condition.
pub spec fn Cursor.is_ready(self) -> Bool {
  @checked.is_ready()
    and identical(@bracket.lists, @checked.lists)
    and @bracket.is_ready(@checked.before)
    and @ends.size == @bracket.fronts.size == @checked.lists.size
    and every list, items in @checked.lists {
      @ends[list] <= items.size
        and (@bracket.fronts[list] < @ends[list] or @bracket.fronts[list] >= items.size)
    }
}

// Whether the cursor is ready and its comparison is consistent, so that it pops in merged order.
pub spec fn Cursor.pops_in_order(self) -> Bool { @is_ready() and is_valid_order(@checked.before) }

// Whether the range has an item here that hasn't been popped yet.
pub spec fn Cursor.is_left(self, source: Source) -> Bool {
  @bracket.is_left(source) and source.list < @ends.size and source.position < @ends[source.list]
}

pub spec fn Cursor.is_live(self, source: Source) -> Bool {
  is_live(@checked.lists, source, @is_expired)
}

pub spec fn Cursor.is_due(self, source: Source) -> Bool { @is_left(source) and @is_live(source) }

pub spec fn Cursor.has_run_out(self) -> Bool {
  every source: Source { not @is_left(source) }
}

// This falls with each item that's popped.
pub spec fn Cursor.most_left(self) -> Int { @bracket.left_count() }

// Whether a stable sort puts this item ahead of all that are left.
pub spec fn Cursor.has_passed(self, source: Source) -> Bool {
  every other: Source {
    if @is_left(other) { precedes(@checked.lists, source, other, @checked.before) }
  }
}

// Whether this item's key comes strictly before those of all that are left.
pub spec fn Cursor.has_passed_key(self, item: T) -> Bool {
  every other: Source {
    if @is_left(other) {
      @checked.before(item, @checked.lists[other.list][other.position])
    }
  }
}

// Whether every newer entry for a key is left, if an older one is.
pub spec fn Cursor.has_newer_entries(self) -> Bool {
  every source: Source {
    every other: Source {
      if @is_left(source)
          and is_older(source, other)
          and have_equal_keys(@checked.lists, source, other, @checked.before) {
        @is_left(other)
      }
    }
  }
}

// Whether all the entries for a key are left, if any is.
pub spec fn Cursor.is_between_keys(self) -> Bool {
  every source: Source {
    every other: Source {
      if @is_left(source) and have_equal_keys(@checked.lists, source, other, @checked.before) {
        @is_left(other)
      }
    }
  }
}
