// What the merges promise when the caller's functions misbehave.
//
// A claim is proved for the functions that the package passes, and with a well-behaved `<`, a
// run-time check could be removed and leave every claim true. So here they're looked up in tables,
// which can hold any answers at all.

part of proved

pub type Pairs = Set<(Int, Int)>

// For these three, the merges' claims that don't ask for a valid order are proved for any
// comparison. And no result comes back if the comparison puts any list's first item before itself.
pub fn keep_all_by_table(lists: [List<Int>], is_before: Pairs) -> List<Merged<Int>> {
  claim if succeeds {
    every items in lists { items.is_empty() or not is_before.has((items[0], items[0])) }
  }

  tournament.keep_all(lists, (a, b) => is_before.has((a, b)))
}

pub fn keep_newest_by_table(
  lists: [List<Int>],
  is_before: Pairs,
  markers: Set<Int>,
) -> List<Merged<Int>> {
  claim if succeeds {
    every items in lists { items.is_empty() or not is_before.has((items[0], items[0])) }
  }

  tournament.keep_newest(lists, (a, b) => is_before.has((a, b)), item => markers.has(item))
}

pub fn combine_by_table(
  lists: [List<Int>],
  is_before: Pairs,
  sums: Map<(Int, Int), Int>,
) -> List<Combined<Int>> {
  claim if succeeds {
    every items in lists { items.is_empty() or not is_before.has((items[0], items[0])) }
  }

  tournament.combine(
    lists,
    (a, b) => is_before.has((a, b)),
    (edit total, next) => total = sums.get((total, next)) else fail Overflow {},
  )
}

// Whatever `add` does to the keys, a result that comes back has the keys of its sources, in order.
pub fn combine_with_any_add(
  lists: [List<Entry>],
  sums: Map<(Entry, Entry), Entry>,
) -> List<Combined<Entry>> {
  claim if succeeds {
    every each in result {
      every source in each.sources { has_key(lists, source, each.item.key) }
    }
  }

  claim if succeeds {
    every at in 1..result.size { result[at - 1].item.key < result[at].item.key }
  }

  tournament.combine(
    lists,
    by_key,
    (edit total, next) => total = sums.get((total, next)) else total,
  )
}
