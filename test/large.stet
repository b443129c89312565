// Merges a million entries, from hundreds of lists and from very many, and compares each merge with
// what a stable sort gives.
import random
import tournament { Merged, Source }

data Entry { key: Int, count: Int, is_deletion: Bool }
data Mismatch { merge: Text, list_count: Int }

fn by_key(a: Entry, b: Entry) -> Bool { a.key < b.key }

fn check(list_count: Size, list_size: Size) {
  var rng = random.new(1), lists = List<List<Entry>>(), expected = List<Merged<Entry>>()
  for list in 0..list_count {
    entries = List.filled_by(rng.below(2 * list_size + 1), _ => {
      Entry { key: rng.below(300_000), count: 1, is_deletion: rng.below(4) == 0 }
    })

    lists.push(entries.sorted_by(entry => entry.key))
    for position, item in lists[list] {
      expected.push(Merged { item, source: Source { list, position } })
    }
  }

  expected.sort_by(each => each.item.key)
  if tournament.keep_all(lists, by_key) != expected {
    fail Mismatch { merge: "keep_all", list_count }
  }

  groups = expected.chunks_by(each => each.item.key)
  live = groups.map(group => group[group.size - 1]).filter(each => not each.item.is_deletion)
  if tournament.keep_newest(lists, by_key, entry => entry.is_deletion) != live {
    fail Mismatch { merge: "keep_newest", list_count }
  }

  totals = tournament.combine(lists, by_key, (edit total, next) => total.count += next.count)
  if totals.map(total => (total.item.count, total.sources))
      != groups.map(group => (Int(group.size), group.map(each => each.source))) {
    fail Mismatch { merge: "combine", list_count }
  }
}

fn main() {
  check(list_count: 700, list_size: 1500)
  check(list_count: 200_000, list_size: 5)
}
