// Merges a million entries, from hundreds of lists and from very many, and compares each merge with
// what a stable sort gives. Then reads most of them again, in pieces, with and without expiry.
import random
import tournament { Bound, Combined, Merged, Source }

data Entry { key: Int, count: Int, is_deletion: Bool, expires_at: Int = 0 }
data Mismatch { merge: Text, list_count: Int }

fn by_key(a: Entry, b: Entry) -> Bool { a.key < b.key }

fn is_deletion(entry: Entry) -> Bool { entry.is_deletion }
fn has_expired(entry: Entry, now: Int) -> Bool { entry.expires_at <= now }
fn add_count(edit total: Entry, next: Entry) { total.count += next.count }

const start: Bound<Entry> = :excluded(Entry { key: 1000, count: 0, is_deletion: false })
const end: Bound<Entry> = :included(Entry { key: 290_000, count: 0, is_deletion: false })

fn is_within(entry: Entry) -> Bool { 1000 < entry.key <= 290_000 }

// Asks for pieces of 0 to 9 results until one is short, and joins them.
fn read_out<R>(next: fn(Int) -> List<R>) -> List<R> {
  var rng = random.new(2), results = List<R>()
  loop {
    size = rng.below(10)
    piece = next(size)
    is_short = piece.size < size
    results.append(piece)
    if is_short { return results }
  }
}

fn check_reads(
  lists: [List<Entry>],
  all: [Merged<Entry>],
  live: [Merged<Entry>],
  totals: [Combined<Entry>],
  is_expired: (fn(Entry) -> Bool)? = none,
) {
  prepared = tournament.prepare(lists, by_key)
  var keeping = prepared.keep_all(start, end, is_expired)
  if read_out(size => keeping.next(size)) != all.filter(each => is_within(each.item)) {
    fail Mismatch { merge: "a keep_all read", list_count: lists.size }
  }

  var newest = prepared.keep_newest(start, end, is_deletion, is_expired)
  if read_out(size => newest.next(size)) != live.filter(each => is_within(each.item)) {
    fail Mismatch { merge: "a keep_newest read", list_count: lists.size }
  }

  var combining = prepared.combine(start, end, is_expired)
  if read_out(size => combining.next(size, add_count))
      != totals.filter(each => is_within(each.item)) {
    fail Mismatch { merge: "a combine read", list_count: lists.size }
  }
}

// Adds the counts by way of a merge.
fn merge_counts(edit total: Entry, next: Entry) {
  pair: List<List<Entry>> = [[total], [next]]
  total = tournament.combine(pair, by_key, add_count)[0].item
}

fn check_inner_merges(lists: [List<Entry>], totals: [Combined<Entry>]) {
  if tournament.combine_merging(lists, by_key, merge_counts) != totals {
    fail Mismatch { merge: "combine_merging", list_count: lists.size }
  }

  prepared = tournament.prepare(lists, by_key)
  var combining = prepared.combine(:open, :open)
  if combining.next_merging(Int.max_value(), merge_counts) != totals {
    fail Mismatch { merge: "next_merging", list_count: lists.size }
  }
}

fn check(list_count: Size, list_size: Size) {
  var rng = random.new(1), lists = List<List<Entry>>(), expected = List<Merged<Entry>>()
  for list in 0..list_count {
    entries = List.filled_by(rng.below(2 * list_size + 1), _ => {
      key = rng.below(300_000)
      Entry { key, count: 1, is_deletion: rng.below(4) == 0, expires_at: rng.below(10) }
    })

    lists.push(entries.sorted_by(entry => entry.key))
    for position, item in lists[list] {
      expected.push(Merged { item, source: Source { list, position } })
    }
  }

  expected.sort_by(each => each.item.key)
  if tournament.keep_all(lists, by_key) != expected {
    fail Mismatch { merge: "keep_all", list_count }
  }

  groups = expected.chunks_by(each => each.item.key)
  live = groups.map(group => group[group.size - 1]).filter(each => not each.item.is_deletion)
  if tournament.keep_newest(lists, by_key, entry => entry.is_deletion) != live {
    fail Mismatch { merge: "keep_newest", list_count }
  }

  totals = tournament.combine(lists, by_key, (edit total, next) => total.count += next.count)
  if totals.map(total => (total.item.count, total.sources))
      != groups.map(group => (Int(group.size), group.map(each => each.source))) {
    fail Mismatch { merge: "combine", list_count }
  }

  check_inner_merges(lists, totals)
  check_reads(lists, expected, live, totals)

  now = 4
  unexpired = expected.filter(each => not has_expired(each.item, now))
  still_live = live.filter(each => not has_expired(each.item, now))
  unexpired_totals = unexpired.chunks_by(each => each.item.key).map(group => Combined {
    item: Entry { ..group[0].item, count: group.size },
    sources: group.map(each => each.source),
  })

  check_reads(lists, unexpired, still_live, unexpired_totals, has_expired(_, now))
}

fn main() {
  check(list_count: 700, list_size: 1500)
  check(list_count: 200_000, list_size: 5)
}
