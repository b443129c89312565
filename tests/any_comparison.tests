// What a merge that returns has to give, however inconsistent the comparison is.
import sim
import tasks
import tournament { Merged, keep_all, keep_newest }
import ./model { at }

type Key = Int where 0 <= it <= 2

// Whether each key is before each. Every comparison of three keys is one of these.
type Table = [[Bool; 3]; 3]

// Drops the items that would have a list refused, or that show a comparison like `<=` at once.
fn acceptable(drawn: [List<Key>], table: Table) -> List<List<Key>> {
  drawn.map(keys => {
    var kept = List<Key>()
    for key in keys {
      if not table[key][kept.last() else key] { kept.push(key) }
    }

    kept
  })
}

fn unless_it_panics<E: Copy>(
  merge: concurrent fn() -> List<Merged<Key>> fails E,
) -> List<Merged<Key>>? {
  sim.allow_panics(1)
  tasks.isolated(merge) catch tasks.StopReport(_) { return none }
}

test "what comes out is sorted, by the test that the lists had to pass" (
  drawn: List<List<Key>>,
  table: Table,
) {
  lists = acceptable(drawn, table)
  merged = unless_it_panics(() => keep_all(lists, (a, b) => table[a][b])) else return
  for i in 1..merged.size { expect not table[merged[i].item][merged[i - 1].item] }
}

test "a key's older entry never comes out just ahead of its newer one" (
  drawn: List<List<Key>>,
  table: Table,
) {
  lists = acceptable(drawn, table)
  merged = unless_it_panics(() => keep_newest(lists, (a, b) => table[a][b], _ => false)) else return
  for i in 1..merged.size { expect merged[i].item != merged[i - 1].item }
}

test "an entry is only lost to a newer one, so a marker never hides what's newer than it" (
  drawn: List<List<Key>>,
  table: Table,
  marker: Key,
) {
  lists = acceptable(drawn, table)
  merged = unless_it_panics(() => keep_newest(lists, (a, b) => table[a][b], key => key == marker))
    else return
  for list, keys in lists {
    for position, key in keys {
      newer = keys[position + 1..] + lists[list + 1..].flat_map(later => later)
      expect key == marker
        or merged.any(each => each.source == at(list, position))
        or newer.any(other => not table[key][other] and not table[other][key])
    }
  }
}
