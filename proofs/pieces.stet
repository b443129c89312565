// However a read is cut into pieces, together they're the whole merge's results for its range,
// apart from the entries that have expired.

part of proved

fn is_in_range(key: Int, start: Bound<Entry>, end: Bound<Entry>) -> Bool {
  has_started = match start {
    :included(bound) => key >= bound.key
    :excluded(bound) => key > bound.key
    :open => true
  }

  has_started and match end {
    :included(bound) => key <= bound.key
    :excluded(bound) => key < bound.key
    :open => true
  }
}

// A set of the entries that have expired stands for any test. With no set, a read has no test.
fn test_for(expired: Set<Entry>?) -> (fn(Entry) -> Bool)? { is_listed(_, try expired) }

fn is_listed(entry: Entry, entries: Set<Entry>) -> Bool { entries.has(entry) }

spec fn has_expired(entry: Entry, expired: Set<Entry>?) -> Bool {
  expired is some(entries) and entries.has(entry)
}

spec fn is_wanted(
  entry: Entry,
  start: Bound<Entry>,
  end: Bound<Entry>,
  expired: Set<Entry>?,
) -> Bool {
  is_in_range(entry.key, start, end) and not has_expired(entry, expired)
}

// What a read gave in pieces of the chosen sizes, and then in one more of the largest size.
pub data Outcome<R> { pieces: List<R>, rest: List<R> }

// Whether the pieces have as many results as were asked for, unless the range ran out. If that's so
// for every list of sizes, then it's so for each piece.
spec fn are_full<R>(outcome: Outcome<R>, sizes: [Size]) -> Bool {
  outcome.pieces.size == min(sizes.sum(), outcome.pieces.size + outcome.rest.size)
}

pub fn keep_all_in_pieces(
  lists: [List<Entry>],
  start: Bound<Entry>,
  end: Bound<Entry>,
  expired: Set<Entry>?,
  sizes: [Size],
) -> Outcome<Merged<Entry>> {
  claim terminates
  claim succeeds == is_sorted_by_key(lists)
  claim if succeeds { are_full(result, sizes) }
  claim if succeeds and tournament.keep_all(lists, by_key) succeeds {
    result.pieces + result.rest == tournament.keep_all(lists, by_key)
      .filter(each => is_wanted(each.item, start, end, expired))
  } by {
    is_the_range(
      result.pieces + result.rest,
      tournament.keep_all(lists, by_key),
      lists,
      start,
      end,
      expired,
    )
  }

  prepared = tournament.prepare(lists, by_key)
  var reading = prepared.keep_all(start, end, test_for(expired))
  var pieces = List<Merged<Entry>>()
  spec at_first = reading.cursor
  for done, size in sizes {
    invariant reading.has_given(pieces, at_first)
    invariant is_full(pieces.size, sizes[..done].sum(), reading.cursor.has_run_out())

    pieces.append(reading.next(size))
  }

  rest = reading.next(Int.max_value())
  prove reading.has_given(pieces + rest, at_first)
  prove if pieces.size < sizes.sum() { rest.is_empty() } by {
    prove every each in rest { times_in(rest, each.source) > 0 }
  }

  Outcome { pieces, rest }
}

fn is_marker(entry: Entry) -> Bool { entry.is_deletion }

pub fn keep_newest_in_pieces(
  lists: [List<Entry>],
  start: Bound<Entry>,
  end: Bound<Entry>,
  expired: Set<Entry>?,
  sizes: [Size],
) -> Outcome<Merged<Entry>> {
  claim terminates
  claim succeeds == is_sorted_by_key(lists)
  claim if succeeds { are_full(result, sizes) }
  claim if succeeds and tournament.keep_newest(lists, by_key, is_marker) succeeds {
    result.pieces + result.rest == tournament.keep_newest(lists, by_key, is_marker)
      .filter(each => is_wanted(each.item, start, end, expired))
  } by {
    is_the_range(
      result.pieces + result.rest,
      tournament.keep_newest(lists, by_key, is_marker),
      lists,
      start,
      end,
      expired,
    )
  }

  prepared = tournament.prepare(lists, by_key)
  var reading = prepared.keep_newest(start, end, is_marker, test_for(expired))
  var pieces = List<Merged<Entry>>()
  spec at_first = reading.cursor
  for done, size in sizes {
    invariant reading.has_given(pieces, at_first) and reading.cursor.has_newer_entries()
    invariant is_full(pieces.size, sizes[..done].sum(), reading.cursor.has_run_out())

    pieces.append(reading.next(size))
  }

  rest = reading.next(Int.max_value())
  prove reading.has_given(pieces + rest, at_first)
  prove if pieces.size < sizes.sum() { rest.is_empty() } by {
    prove every each in rest { times_in(rest, each.source) > 0 }
  }

  Outcome { pieces, rest }
}

// These say what must never happen to a user's data, without the whole merge.
pub fn newest_unexpired(
  lists: [List<Entry>],
  start: Bound<Entry>,
  end: Bound<Entry>,
  expired: Set<Entry>,
  size: Size,
) -> List<Merged<Entry>> {
  // Nothing that has expired comes out.
  claim if succeeds {
    every each in result { not expired.has(each.item) }
  } by {
    prove times_in(result, each.source) > 0
  }

  // Whatever has expired, nothing comes back that a newer entry deleted or replaced.
  claim if succeeds {
    every each in result {
      every newer: Source {
        if is_older(each.source, newer) { not has_key(lists, newer, each.item.key) }
      }
    }
  } by {
    prove times_in(result, each.source) > 0
    prove is_newest(lists, each.source, by_key)
  }

  prepared = tournament.prepare(lists, by_key)
  var reading = prepared.keep_newest(start, end, is_marker, is_listed(_, expired))
  reading.next(size)
}

// This has the claims of `combine_by_pieces` proved for any `add`, even one that fails.
pub fn combine_in_pieces(
  lists: [List<Entry>],
  start: Bound<Entry>,
  end: Bound<Entry>,
  expired: Set<Entry>?,
  sizes: [Size],
  sums: Map<(Entry, Entry), Entry>,
) -> Outcome<Combined<Entry>> {
  claim terminates

  combine_by_pieces(lists, start, end, expired, sizes, (edit total, next) => {
    total = sums.get((total, next)) else fail Overflow {}
  })
}

fn combine_by_pieces<E>(
  lists: [List<Entry>],
  start: Bound<Entry>,
  end: Bound<Entry>,
  expired: Set<Entry>?,
  sizes: [Size],
  add: fn(edit Entry, Entry) fails E,
) -> Outcome<Combined<Entry>> {
  claim if succeeds { are_full(result, sizes) }

  // Each key is built from all its live entries and no others, and the keys rise.
  claim if succeeds {
    are_results(result.pieces + result.rest, lists, expired, add)
  }

  claim if succeeds { (result.pieces + result.rest).strictly_sorted(has_lower_key) }

  // An entry is among the sources exactly if it's in the range and hasn't expired.
  claim if succeeds {
    every source: Source {
      (any each in result.pieces + result.rest { each.sources.has(source) })
        == (is_in(lists, source)
          and is_wanted(lists[source.list][source.position], start, end, expired))
    }
  }

  claim if succeeds and expired is none and tournament.combine(lists, by_key, add) succeeds {
    result.pieces + result.rest == tournament.combine(lists, by_key, add)
      .filter(each => is_in_range(each.item.key, start, end))
  } by {
    are_the_range_keys(
      result.pieces + result.rest,
      tournament.combine(lists, by_key, add),
      lists,
      start,
      end,
      add,
    )
  }

  prepared = tournament.prepare(lists, by_key)
  var reading = prepared.combine(start, end, test_for(expired))
  var pieces = List<Combined<Entry>>()
  spec at_first = reading
  for done, size in sizes {
    invariant identical(reading.cursor.checked, at_first.cursor.checked)
      and reading.has_keys_in_line()
    invariant reading.has_given(pieces, at_first)
    invariant are_results(pieces, lists, expired, add)
    invariant is_full(pieces.size, sizes[..done].sum(), reading.has_run_out())

    pieces.append(reading.next(size, add))
  }

  rest = reading.next(Int.max_value(), add)
  prove reading.has_given(pieces + rest, at_first)
  prove are_results(pieces + rest, lists, expired, add)
  prove if pieces.size < sizes.sum() { rest.is_empty() } by {
    prove if rest.size > 0 { rest[0].sources.size >= 1 }
  }

  Outcome { pieces, rest }
}

// A read starts without a panic, and then pops in order. If it keeps everything or the newest, a
// request doesn't panic either, and it still pops in order afterward.
pub fn start_reads(
  lists: [List<Entry>],
  start: Bound<Entry>,
  end: Bound<Entry>,
  expired: Set<Entry>?,
) {
  claim never panics

  prepared = tournament.prepare(lists, by_key)
  expect_in_order(prepared.keep_all(start, end, test_for(expired)).cursor)
  expect_in_order(prepared.keep_newest(start, end, is_marker, test_for(expired)).cursor)
  expect_keys_in_line(prepared.combine(start, end, test_for(expired)))
}

fn expect_in_order(cursor: Cursor<Entry>) {
  proved require cursor.pops_in_order()
}

fn expect_keys_in_line(reading: CombineRead<Entry>) {
  proved require reading.has_keys_in_line()
}

pub fn next_of_all(edit reading: KeepAllRead<Entry>, size: Size) {
  proved require reading.cursor.pops_in_order()
  claim never panics
  claim reading.cursor.pops_in_order()

  _ = reading.next(size)
}

pub fn next_of_newest(edit reading: KeepNewestRead<Entry>, size: Size) {
  proved require reading.cursor.pops_in_order()
  claim never panics
  claim reading.cursor.pops_in_order()

  _ = reading.next(size)
}

// Two lists are equal if they're in order of key and then age, and have the same sources.
proof fn is_the_range(
  joined: [Merged<Entry>],
  whole: [Merged<Entry>],
  lists: [List<Entry>],
  start: Bound<Entry>,
  end: Bound<Entry>,
  expired: Set<Entry>?,
) {
  require has_true_sources(joined, lists), is_stably_sorted(joined, lists, by_key)
  require has_true_sources(whole, lists), is_stably_sorted(whole, lists, by_key)
  require every source: Source {
    (times_in(joined, source) > 0)
      == (times_in(whole, source) > 0
        and is_in(lists, source)
        and is_wanted(lists[source.list][source.position], start, end, expired))
  }

  claim joined == whole.filter(each => is_wanted(each.item, start, end, expired))

  expected = whole.filter(each => is_wanted(each.item, start, end, expired))
  prove every each in joined { expected.has(each) } by { prove whole.has(each) }

  prove every each in expected { joined.has(each) } by { prove times_in(whole, each.source) > 0 }

  same_members_sorted(joined, expected, by_key_and_age)
}

spec fn are_results<E>(
  combined: [Combined<Entry>],
  lists: [List<Entry>],
  expired: Set<Entry>?,
  add: fn(edit Entry, Entry) fails E,
) -> Bool {
  every each in combined {
    each.sources.size >= 1
      and each.sources.strictly_sorted(is_older)
      and (every source: Source {
        each.sources.has(source)
          == (has_key(lists, source, each.item.key)
            and not has_expired(lists[source.list][source.position], expired))
      })
      and is_fold(each.item, each.sources, lists, add)
  }
}

spec fn has_lower_key(a: Combined<Entry>, b: Combined<Entry>) -> Bool { a.item.key < b.item.key }

// Each of the whole merge's items lists all the entries for its key.
proof fn whole_has_results<E>(
  whole: [Combined<Entry>],
  lists: [List<Entry>],
  add: fn(edit Entry, Entry) fails E,
) {
  require is_grouped_by_key(whole, lists, by_key)
  require every source: Source { times_listed(whole, source) == Int(is_in(lists, source)) }
  require every each in whole { is_fold(each.item, each.sources, lists, add) }
  claim are_results(whole, lists, none, add)

  prove every each in whole { each.sources.strictly_sorted(is_older) }
}

// Results with the same key have the same sources, and so the same item.
proof fn same_key_same_result<E>(
  a: [Combined<Entry>],
  b: [Combined<Entry>],
  lists: [List<Entry>],
  add: fn(edit Entry, Entry) fails E,
) {
  require are_results(a, lists, none, add), are_results(b, lists, none, add)
  claim every one in a {
    every other in b { one.item.key != other.item.key or one == other }
  } by {
    same_members_sorted(one.sources, other.sources, is_older)
  }
}

proof fn are_the_range_keys<E>(
  joined: [Combined<Entry>],
  whole: [Combined<Entry>],
  lists: [List<Entry>],
  start: Bound<Entry>,
  end: Bound<Entry>,
  add: fn(edit Entry, Entry) fails E,
) {
  require are_results(joined, lists, none, add), joined.strictly_sorted(has_lower_key)
  require every source: Source {
    (any each in joined { each.sources.has(source) })
      == (is_in(lists, source) and is_in_range(lists[source.list][source.position].key, start, end))
  }

  require is_grouped_by_key(whole, lists, by_key)
  require every source: Source { times_listed(whole, source) == Int(is_in(lists, source)) }
  require every each in whole { is_fold(each.item, each.sources, lists, add) }
  claim joined == whole.filter(each => is_in_range(each.item.key, start, end))

  expected = whole.filter(each => is_in_range(each.item.key, start, end))
  whole_has_results(whole, lists, add)
  same_key_same_result(joined, whole, lists, add)
  prove every each in joined { expected.has(each) } by {
    prove has_key(lists, each.sources[0], each.item.key)
    prove any other in whole { other.sources.has(each.sources[0]) }
  }

  prove every each in expected { joined.has(each) } by {
    prove has_key(lists, each.sources[0], each.item.key)
  }

  same_members_sorted(joined, expected, has_lower_key)
}
