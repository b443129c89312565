// A bracket that only hands out the sources in a range of keys.
//
// A list counts as having run out when it has no more in the range. If what's beyond went on
// competing, a NaN there could beat the other lists' items, and end the read too soon.

part terms/cursor

import ./bracket { Bracket, peek_is_first }
import ./range { Bound, Checked, is_within }
import ./source { Source, item_at }
import ./terms/lists {
  are_sorted, have_equal_keys, is_ahead_of, is_in, is_live, is_older, is_valid_order, is_whole_key,
  precedes,
}

pub type Cursor<T> {
  // This is borrowed, since a copy of the comparison would copy the arguments stored with it.
  pub readonly checked: read Checked<T>,
  bracket: Bracket<T>,
  // For each list, the position of its first item that's beyond the range.
  ends: List<Size>,
  // The read's test, if it has one. An entry that hasn't expired is called live.
  pub readonly is_expired: (fn(T) -> Bool)?,
}
  claim every method { @is_same_read(old self) }

pub fn Cursor.new(
  checked: Checked<T>,
  start: Bound<T>,
  end: Bound<T>,
  take is_expired: (fn(T) -> Bool)?,
) -> Cursor<T> {
  from checked
  claim identical(result.checked, checked) and identical(result.is_expired, old is_expired)
  claim if checked.is_ready() { result.is_ready() }
  claim if checked.is_ready() and is_valid_order(checked.before) {
    every source: Source {
      result.is_left(source)
        == (is_in(checked.lists, source)
          and is_within(checked.lists[source.list][source.position], start, end, checked.before))
    }
  }

  claim if checked.is_ready() and is_valid_order(checked.before) { result.is_between_keys() }

  starts = checked.starts(start)
  ends = checked.ends(end)
  var fronts = List<Size>()
  for list, items in checked.lists {
    invariant fronts.size == list
    invariant every done in 0..list {
      fronts[done]
        == if starts[done] < ends[done] { starts[done] } else { checked.lists[done].size }
    }

    fronts.push(if starts[list] < ends[list] { starts[list] } else { items.size })
  }

  bracket = Bracket.starting_at(checked.lists, fronts, checked.before)
  Cursor { checked, bracket, ends, is_expired }
}

// With no test, nothing expires, and the item isn't even looked up.
pub fn Cursor.has_expired(self, source: Source) -> Bool {
  @is_expired is some(is_expired) and is_expired(item_at(@checked.lists, source))
}

// Returns where the next item is and moves past it, or returns none if the range has run out.
//
// It may have expired. Each loop over this asks `has_expired` for itself, since when the newest
// wins, an expired entry still hides the older ones.
pub fn Cursor.pop(edit self) -> Source? {
  spec was_ready = (old self).is_ready()

  claim if was_ready { @is_ready() and result == (old @bracket).peek() }
  claim if was_ready {
    every other: Source {
      @is_left(other) == ((old self).is_left(other) and result != other)
    }
  }

  claim if was_ready {
    match result {
      some(popped) => (old self).is_left(popped) and @most_left() < (old self).most_left()
      none => @has_run_out() and @most_left() == (old self).most_left()
    }
  }

  claim if was_ready and result is some(popped) and is_valid_order(@checked.before) {
    @has_passed(popped)
  }

  @bracket.pop(@checked.before, @ends)
}

// Pops as far as the end of the next key that has live entries, and returns their sources, oldest
// first.
pub fn Cursor.pop_key(edit self) -> List<Source>? {
  spec was_ready = (old self).is_ready()
  spec was_between_keys = (old self).pops_in_order() and (old self).is_between_keys()

  claim if was_ready { @is_ready() }
  claim if was_ready {
    every other: Source {
      (old self).is_due(other) == (@is_due(other) or (result is some(popped) and popped.has(other)))
    }
  }

  claim if was_ready and result is none { @has_run_out() }
  claim if was_between_keys { @is_between_keys() }
  claim if was_between_keys and result is some(popped) {
    is_whole_key(popped, @checked.lists, @checked.before, @is_expired)
      and @has_passed_key(@checked.lists[popped[0].list][popped[0].position])
  }

  while @pop() is some(first) {
    decreases @most_left()
    invariant @is_same_read(old self)
    invariant if was_ready { @is_ready() }
    invariant if was_ready {
      every other: Source { @is_due(other) == (old self).is_due(other) }
    }

    invariant if was_between_keys {
      every other: Source {
        if @is_left(other) {
          (old self).is_left(other)
        } else {
          not (old self).is_left(other) or @has_passed(other)
        }
      }
    }

    if @has_expired(first) { continue }
    oldest = item_at(@checked.lists, first)
    var sources: List<Source> = [first]
    while @next_ties_with(oldest) and @pop() is some(source) {
      decreases @most_left()
      invariant @is_same_read(old self)
      invariant sources.size >= 1 and sources[0] == first
      invariant if was_ready { @is_ready() }
      invariant if was_ready {
        every other: Source {
          (old self).is_due(other) == (@is_due(other) or sources.has(other))
        }
      }

      invariant if was_between_keys {
        every other: Source {
          if is_ahead_of(oldest, other, @checked.lists, @checked.before) {
            @is_left(other) == (old self).is_left(other)
          }
        }
      }

      invariant if was_between_keys { sources.strictly_sorted(is_older) }
      invariant if was_between_keys {
        every each in sources {
          have_equal_keys(@checked.lists, first, each, @checked.before) and @has_passed(each)
        }
      }

      if not @has_expired(source) { sources.push(source) }
    }

    return sources
  }

  none
}

// Whether the range's next item has the same key as one that was already popped.
pub fn Cursor.next_ties_with(self, popped: T) -> Bool {
  claim if @pops_in_order() { result == not @has_passed_key(popped) }

  proof if @is_ready() { peek_is_first(@bracket, @checked.before) }
  @bracket.next_ties_with(popped, @checked.before)
}
