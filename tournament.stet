// Merges any number of sorted lists into one, and records where each item came from.
//
// Every merge takes the lists oldest first, and a comparison. `before(a, b)` says whether a's key
// comes strictly before b's, as for `sort_with`. Two keys are equal if neither is before the other.
//
// To pay for only some of the keys, see `prepare` in reads.stet. The terms that the claims are
// written in are in terms/.

pub module

part reads, terms/merges, terms/reads

import ./blame { call_merging, refuse_to_build_if_unsorted_in }
import ./bracket { Bracket, peek_is_first }
import ./comparison { shows_no_misuse }
import ./cursor { Cursor }
import ./input { check_sorted, is_first_fault }
import ./range { Checked }
import ./source { item_at }
import ./terms/lists {
  are_sorted, is_ahead_of, is_whole_key, is_in, is_newest, is_older, is_valid_order, precedes,
}

// A list's number, and a position in that list. Both count from 0.
pub type Source = source.Source

// Every merge fails with this if a list isn't sorted. It names the first such list, and the first
// position in it whose item comes before the previous one.
pub type Unsorted = input.Unsorted

// A merge in the combining function found one of its own lists unsorted. See `combine_merging`.
pub type UnsortedInAdd = blame.UnsortedInAdd

// An item of the merged list, and where it came from.
pub data Merged<T> { item: T, source: Source }

// The item that one key's entries were combined into, and where each came from, oldest first.
pub data Combined<T> { item: T, sources: List<Source> }

// Merges the lists and keeps every item. Equal keys stay in order of list, and then of position.
pub fn keep_all<T: Copy>(lists: [List<T>], before: fn(T, T) -> Bool) -> List<Merged<T>>
    fails Unsorted {
  // Exactly the unsorted inputs are refused, each with its first fault.
  claim (fails Unsorted) == not are_sorted(lists, before)
  claim if fails Unsorted(fault) { is_first_fault(lists, fault, before) }

  // Nothing is merged by `<=`, or with a NaN that the other keys give away.
  claim if succeeds { shows_no_misuse(lists, before) }

  // Each item says truly where it came from, none is lost, and none is repeated.
  claim if succeeds { has_true_sources(result, lists) }
  claim if succeeds {
    every source: Source { times_in(result, source) == Int(is_in(lists, source)) }
  }

  // They're in order of key, then of list, and then of position.
  claim if succeeds and is_valid_order(before) { is_stably_sorted(result, lists, before) }

  check_sorted(lists, before)
  var bracket = Bracket.new(lists, before), merged = List<Merged<T>>()
  merged.reserve(room_for(lists))
  while bracket.pop(before) is some(source) {
    decreases bracket.left_count()

    // The claims of `pop` all have this as their condition.
    invariant bracket.is_ready(before)
    invariant every other: Source {
      times_in(merged, other) == Int(is_in(lists, other) and not bracket.is_left(other))
    }

    invariant if is_valid_order(before) {
      every each in merged { bracket.has_passed(each.source, before) }
    }

    merged.push(Merged { item: item_at(lists, source), source })
  }

  merged
}

// How many items the lists have. If an Int can't count them, there's no memory for the result
// either, so asking for the largest Int ends just as asking for more would.
fn room_for<T>(lists: [List<T>]) -> Int {
  var total = 0
  for items in lists { total = total.saturating_add(items.size) }
  total
}

// Merges the lists and keeps only the newest entry for each key. A later list is newer, and so is
// a later position in one list. If the newest entry is a deletion marker, its key is left out.
//
// A merge of only some of your lists has to take neighbors in age, and keep the markers and the
// expired entries, which still hide older ones. Pass `_ => false` to keep the markers that win.
pub fn keep_newest<T: Copy>(
  lists: [List<T>],
  before: fn(T, T) -> Bool,
  is_deletion: fn(T) -> Bool,
) -> List<Merged<T>> fails Unsorted {
  // Exactly the unsorted inputs are refused, each with its first fault.
  claim (fails Unsorted) == not are_sorted(lists, before)
  claim if fails Unsorted(fault) { is_first_fault(lists, fault, before) }

  // Nothing is merged by `<=`, or with a NaN that the other keys give away.
  claim if succeeds { shows_no_misuse(lists, before) }

  // An entry comes out, once, exactly if it's the newest for its key and isn't a marker.
  claim if succeeds and is_valid_order(before) {
    every source: Source {
      times_in(result, source) == Int(survives(lists, source, before, is_deletion))
    }
  }

  claim if succeeds { has_true_sources(result, lists) }
  claim if succeeds and is_valid_order(before) { is_stably_sorted(result, lists, before) }

  check_sorted(lists, before)
  var bracket = Bracket.new(lists, before), merged = List<Merged<T>>()
  while bracket.pop(before) is some(source) {
    decreases bracket.left_count()
    invariant bracket.is_ready(before)
    invariant if is_valid_order(before) {
      every other: Source {
        times_in(merged, other)
          == Int(survives(lists, other, before, is_deletion) and not bracket.is_left(other))
      }
    }

    invariant if is_valid_order(before) { is_stably_sorted(merged, lists, before) }

    invariant if is_valid_order(before) {
      every other: Source {
        if is_in(lists, other) and not bracket.is_left(other) { bracket.has_passed(other, before) }
      }
    }

    item = item_at(lists, source)
    is_hidden = bracket.next_ties_with(item, before)
    prove if is_valid_order(before) { is_hidden != is_newest(lists, source, before) } by {
      peek_is_first(bracket, before)
    }

    if not is_hidden and not is_deletion(item) { merged.push(Merged { item, source }) }
  }

  merged
}

// Merges the lists into one item for each key. That starts as a copy of the key's oldest entry, and
// `add` is called with it and each later entry in turn. If `add` fails, so does the merge.
//
// `add` mustn't change the key, since the result could then be out of order. That's a panic.
// If it can fail with `Unsorted`, this doesn't build, and `combine_merging` is the one to call.
pub fn combine<T: Copy, E>(
  lists: [List<T>],
  before: fn(T, T) -> Bool,
  add: fn(edit T, T) fails E,
) -> List<Combined<T>> fails Unsorted | E {
  // Exactly the unsorted inputs are refused, each with its first fault.
  claim (fails Unsorted) == not are_sorted(lists, before)
  claim if fails Unsorted(fault) { is_first_fault(lists, fault, before) }

  // Nothing is merged by `<=`, or with a NaN that the other keys give away.
  claim if succeeds { shows_no_misuse(lists, before) }

  // Every entry is listed once, among the sources of one item.
  claim if succeeds {
    every source: Source { times_listed(result, source) == Int(is_in(lists, source)) }
  }

  claim if succeeds and is_valid_order(before) { is_grouped_by_key(result, lists, before) }

  // Whatever the two functions do, each item that comes back is strictly after the previous one.
  claim if succeeds {
    every at in 1..result.size { before(result[at - 1].item, result[at].item) }
  }

  // Each item is its oldest entry with every later one added to it, once each and in order.
  claim if succeeds {
    every each in result { is_fold(each.item, each.sources, lists, add) }
  }

  refuse_to_build_if_unsorted_in<E>()
  check_sorted(lists, before)
  var bracket = Bracket.new(lists, before), merged = List<Combined<T>>()
  while bracket.pop(before) is some(first) {
    decreases bracket.left_count()
    invariant bracket.is_ready(before)
    invariant every other: Source {
      times_listed(merged, other) == Int(is_in(lists, other) and not bracket.is_left(other))
    }

    invariant if is_valid_order(before) {
      every each in merged { bracket.has_passed_key(each.item, before) }
    }

    // The one above says as much, but an importer can't prove that for a key of text and a number.
    invariant if is_valid_order(before)
        and merged.last() is some(previous)
        and bracket.peek() is some(next) {
      before(previous.item, item_at(lists, next))
    }

    oldest = item_at(lists, first)
    var item = copy oldest, sources: List<Source> = [first]
    while bracket.next_ties_with(oldest, before) and bracket.pop(before) is some(source) {
      decreases bracket.left_count()
      invariant bracket.is_ready(before)
      invariant every other: Source {
        times_listed(merged, other) + sources.count_of(other)
          == Int(is_in(lists, other) and not bracket.is_left(other))
      }

      invariant if is_valid_order(before) { is_group(sources, oldest, lists, before) }
      invariant if is_valid_order(before) {
        every each in sources { bracket.has_passed(each, before) }
      }

      invariant is_fold(item, sources, lists, add)

      add(edit item, item_at(lists, source))
      sources.push(source)
    }

    previous: read T? = if merged.last() is some(last) { last.item } else { none }
    check_key_kept(item, oldest, sources.size, previous, before)
    prove if is_valid_order(before) { bracket.has_passed_key(oldest, before) } by {
      peek_is_first(bracket, before)
    }

    merged.push(Combined { item, sources })
  }

  merged
}

// The same as `combine`, for an `add` that makes a merge of its own. If that fails with `Unsorted`,
// this fails with `UnsortedInAdd`. Any other failure of `add` is passed on as it is.
pub fn combine_merging<T: Copy, E>(
  lists: [List<T>],
  before: fn(T, T) -> Bool,
  add: fn(edit T, T) fails Unsorted | UnsortedInAdd | E,
) -> List<Combined<T>> fails Unsorted | UnsortedInAdd | E {
  // Whatever `add` fails with, exactly the unsorted inputs are blamed, each with its first fault.
  claim (fails Unsorted) == not are_sorted(lists, before)
  claim if fails Unsorted(fault) { is_first_fault(lists, fault, before) }

  combine(lists, before, (edit total, next) => call_merging(add, edit total, next))
}

// Panics if `add` changed the key of a total, which it built from `entry_count` entries, starting
// with `oldest`. `previous` is the result ahead of it. Both `combine` and the combining read make
// this check once the total is complete, so a failure of `add` for the same key comes first.
// Without `inline`, combining text takes 3% more instructions.
inline fn check_key_kept<T>(
  total: T,
  oldest: T,
  entry_count: Size,
  previous: read T?,
  before: fn(T, T) -> Bool,
) {
  claim if entry_count > 1 { are_tied(total, oldest, before) }
  claim if previous is some(lower) { before(lower, total) }

  if entry_count > 1 and (before(total, oldest) or before(oldest, total)) { key_was_changed() }

  // A key that became NaN still ties with the old one, but has no place beside its neighbors.
  if previous is some(lower) and not before(lower, total) { key_was_changed() }
}

fn key_was_changed() -> never {
  panic("the function that combines equal keys changed the key")
}
