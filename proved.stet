// This file is only here for its proofs, and the package's users can't import it.
//
// A generic function is proved for the types and functions that it's given, so these calls give
// each merge a record that's compared by one of its fields.

part proofs/floats, proofs/misuse, proofs/pieces

import ./comparison { shows_a_difference }
import ./cursor { Cursor }
import ./source { Source }
import ./terms/lists { have_equal_keys, is_in, is_newest, is_older, is_valid_order }
import ./tournament {
  Bound, Combined, CombineRead, KeepAllRead, KeepNewestRead, Merged, Unsorted, folded,
  has_true_sources, is_fold, is_full, is_grouped_by_key, is_piece, is_stably_sorted, times_listed,
  times_in,
}

pub data Entry { key: Int, value: Int, is_deletion: Bool }

fn by_key(a: Entry, b: Entry) -> Bool { a.key < b.key }

spec fn is_sorted_by_key(lists: [List<Entry>]) -> Bool {
  every entries in lists {
    every at in 1..entries.size { entries[at - 1].key <= entries[at].key }
  }
}

// When everything is kept, the result equals std's stable sort of the lists joined end to end.
pub fn keep_all_is_a_stable_sort(lists: [List<Entry>]) -> Bool {
  claim terminates
  claim never panics
  claim succeeds == is_sorted_by_key(lists)
  claim if succeeds { result }

  merged = tournament.keep_all(lists, by_key)
  joined = join(lists)
  var sorted = copy joined
  sorted.sort_with(by_item_key)

  // Both lists are in order of key and then age, and they have the same items, so they're equal.
  prove merged.strictly_sorted(by_key_and_age)
  prove every each in merged { joined.has(each) }
  prove every each in joined { merged.has(each) } by { prove times_in(merged, each.source) == 1 }

  proof same_members_sorted(merged, sorted, by_key_and_age)
  merged == sorted
}

fn by_item_key(a: Merged<Entry>, b: Merged<Entry>) -> Bool { a.item.key < b.item.key }

spec fn by_key_and_age(a: Merged<Entry>, b: Merged<Entry>) -> Bool {
  a.item.key < b.item.key or (a.item.key == b.item.key and is_older(a.source, b.source))
}

// The lists joined end to end, with each item's source.
fn join(lists: [List<Entry>]) -> List<Merged<Entry>> {
  claim is_joined_up_to(result, lists, lists.size, 0)

  var joined = List<Merged<Entry>>()
  for list, items in lists {
    for position, item in items {
      invariant is_joined_up_to(joined, lists, list, position)

      joined.push(Merged { item, source: Source { list, position } })
    }
  }

  joined
}

spec fn is_joined_up_to(
  joined: [Merged<Entry>],
  lists: [List<Entry>],
  list: Size,
  position: Size,
) -> Bool {
  end = Source { list, position }
  has_true_sources(joined, lists)
    and (every late in 0..joined.size {
      every early in 0..late { is_older(joined[early].source, joined[late].source) }
    })
    and (every each in joined { is_older(each.source, end) })
    and every source: Source {
      if is_in(lists, source) and is_older(source, end) { times_in(joined, source) > 0 }
    }
}

// These say what must never happen to a user's data, without the package's own definitions.
pub fn keep_newest(lists: [List<Entry>]) -> List<Merged<Entry>> {
  claim terminates
  claim never panics
  claim succeeds == is_sorted_by_key(lists)

  // An entry is only lost to one with the same key that's in a newer list, or later in its own. So
  // a marker never hides an entry from a newer list.
  claim if succeeds {
    every list, entries in lists {
      every position, entry in entries {
        entry.is_deletion
          or result.any(each => each.item == entry)
          or entries[position + 1..].any(later => later.key == entry.key)
          or any newer in list + 1..lists.size { lists[newer].any(other => other.key == entry.key) }
      }
    }
  } by {
    here = Source { list, position }
    prove times_in(result, here) == 0
    prove not is_newest(lists, here, by_key)
  }

  // No marker comes out, and nothing that a newer list has deleted or replaced.
  claim if succeeds {
    every each in result {
      not each.item.is_deletion and every newer in each.source.list + 1..lists.size {
        every entry in lists[newer] { entry.key != each.item.key }
      }
    }
  } by {
    prove times_in(result, each.source) > 0
    prove is_newest(lists, each.source, by_key)
    prove every newer in each.source.list + 1..lists.size {
      every position, entry in lists[newer] { entry.key != each.item.key }
    } by {
      prove not have_equal_keys(lists, each.source, Source { list: newer, position }, by_key)
    }
  }

  // No key comes out twice.
  claim if succeeds {
    every at in 1..result.size { result[at - 1].item.key < result[at].item.key }
  } by {
    prove times_in(result, result[at - 1].source) > 0
  }

  tournament.keep_newest(lists, by_key, entry => entry.is_deletion)
}

pub fn combine(lists: [List<Entry>]) -> List<Combined<Entry>> {
  claim terminates
  claim never panics
  claim succeeds == is_sorted_by_key(lists)

  tournament.combine(lists, by_key, (edit total, next) => total.value +%= next.value)
}

pub data Overflow {}

// The same goes for any `add` that keeps the key, whatever value it builds and whenever it fails.
pub fn combine_keeping_keys(
  lists: [List<Entry>],
  sums: Map<(Entry, Entry), Entry>,
) -> List<Combined<Entry>> {
  claim terminates
  claim never panics

  tournament.combine(lists, by_key, (edit total, next) => {
    sum = sums.get((total, next)) else fail Overflow {}
    total = Entry { ..sum, key: total.key }
  })
}

// Whatever lists `add` merges, the caller is only told that their own are unsorted if they are.
pub fn combine_merging(lists: [List<Entry>], inner: [List<Entry>]) -> List<Combined<Entry>> {
  claim (fails Unsorted) == not is_sorted_by_key(lists)

  tournament.combine_merging(lists, by_key, (edit _, _) => _ = tournament.keep_all(inner, by_key))
}

pub fn read_merging(
  lists: [List<Entry>],
  inner: [List<Entry>],
  size: Size,
) -> List<Combined<Entry>> {
  claim (fails Unsorted) == not is_sorted_by_key(lists)

  prepared = tournament.prepare(lists, by_key)
  var reading = prepared.combine(:open, :open)
  reading.next_merging(size, (edit _, _) => _ = tournament.keep_all(inner, by_key))
}

fn add_value(edit total: Entry, next: Entry) fails Overflow {
  total.value = total.value.checked_add(next.value) else fail Overflow {}
}

// No amount is lost, counted twice or put under another key, and an overflow is never passed over.
pub fn totals(lists: [List<Entry>]) -> List<Combined<Entry>> {
  claim if succeeds {
    every each in result { each.item.value == sum_at(each.sources, lists) }
  }

  claim if succeeds {
    every each in result {
      every source: Source {
        each.sources.count_of(source) == Int(has_key(lists, source, each.item.key))
      }
    }
  }

  combined = add_up(lists, add_value)
  prove every at, each in combined {
    every source: Source {
      each.sources.count_of(source) == Int(has_key(lists, source, each.item.key))
    }
  } by {
    listed_under_its_key(combined, lists, at, source)
  }

  combined
}

// The prover only matches the lemma's `folded` with the one in combine's claim if `add` reaches
// both as a parameter of the same generic type.
fn add_up<E>(lists: [List<Entry>], add: fn(edit Entry, Entry) fails E) -> List<Combined<Entry>> {
  claim if succeeds {
    every each in result { each.item.value == sum_at(each.sources, lists) }
  } by {
    fold_is_sum(each.sources, lists, add)
  }

  tournament.combine(lists, by_key, add)
}

spec fn has_key(lists: [List<Entry>], source: Source, key: Int) -> Bool {
  is_in(lists, source) and lists[source.list][source.position].key == key
}

proof fn listed_under_its_key(
  combined: [Combined<Entry>],
  lists: [List<Entry>],
  at: Size,
  source: Source,
) {
  require at < combined.size, is_grouped_by_key(combined, lists, by_key)
  require times_listed(combined, source) == Int(is_in(lists, source))
  claim combined[at].sources.count_of(source) == Int(has_key(lists, source, combined[at].item.key))
}

spec fn sum_at(sources: [Source], lists: [List<Entry>]) -> Int {
  sources.sum(source => if is_in(lists, source) {
    lists[source.list][source.position].value
  } else {
    0
  })
}

proof fn fold_is_sum<E>(
  sources: [Source],
  lists: [List<Entry>],
  add: fn(edit Entry, Entry) fails E,
) {
  decreases sources.size
  claim if folded(sources, lists, add) is some(total) { total.value == sum_at(sources, lists) }

  if sources.size > 1 { fold_is_sum(sources[..sources.size - 1], lists, add) }
}
