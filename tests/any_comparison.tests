// What a merge that returns has to give, however inconsistent the comparison is.
import tournament { keep_all, keep_newest }
import ./helpers { in_order }
import ./model { at }
import ./panics { ending_of }

type Key = Int where 0 <= it <= 2

// Whether each key is before each. Every comparison of three keys is one of these.
type Table = [[Bool; 3]; 3]

test "what comes out is sorted, by the test that the lists had to pass" (
  drawn: List<List<Key>>,
  table: Table,
) {
  lists = drawn.map(keys => in_order(keys, (a, b) => table[a][b]))
  :returned(merged) = ending_of(() => keep_all(lists, (a, b) => table[a][b])) else return
  for i in 1..merged.size { expect not table[merged[i].item][merged[i - 1].item] }
}

test "a key's older entry never comes out just ahead of its newer one" (
  drawn: List<List<Key>>,
  table: Table,
) {
  lists = drawn.map(keys => in_order(keys, (a, b) => table[a][b]))
  :returned(merged) =
    ending_of(() => keep_newest(lists, (a, b) => table[a][b], _ => false)) else return
  for i in 1..merged.size { expect merged[i].item != merged[i - 1].item }
}

test "an entry is only lost to a newer one, so a marker never hides what's newer than it" (
  drawn: List<List<Key>>,
  table: Table,
  marker: Key,
) {
  lists = drawn.map(keys => in_order(keys, (a, b) => table[a][b]))
  :returned(merged) =
    ending_of(() => keep_newest(lists, (a, b) => table[a][b], key => key == marker)) else return
  for list, keys in lists {
    for position, key in keys {
      newer = keys[position + 1..] + lists[list + 1..].flat_map(later => later)
      expect key == marker
        or merged.any(each => each.source == at(list, position))
        or newer.any(other => not table[key][other] and not table[other][key])
    }
  }
}
