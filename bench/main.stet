// Times each merge on 500 lists of 10,000 items, beside a sort of the lists joined end to end.
// Then times reads of the same lists.
import random
import tournament { Merged, Source }

const list_count = 500
const list_size = 10_000

fn join_and_sort<T: Copy + Ordered>(lists: [List<T>]) -> List<Merged<T>> {
  var joined = List<Merged<T>>()
  for list, items in lists {
    for position, item in items {
      joined.push(Merged { item, source: Source { list, position } })
    }
  }

  joined.sort_with((a, b) => a.item < b.item)
  joined
}

fn time<R, E>(name: Str, merge: fn() -> List<R> fails E) fails E {
  start = Clock.monotonic()
  merged = merge()
  elapsed = Clock.monotonic() - start
  Console.print("  {name}: {merged.size.with_commas()} items in {elapsed.ms()} ms")
}

fn less<T: Ordered>(a: T, b: T) -> Bool { a < b }

fn time_reads<T: Copy + Ordered>(lists: [List<T>]) {
  start = Clock.monotonic()
  prepared = tournament.prepare(lists, less)
  Console.print("  prepare: {(Clock.monotonic() - start).ms()} ms")
  time("1,000 reads of 100", () => lists[0].chunks(list_size / 1000).list().flat_map(keys => {
    var reading = prepared.keep_all(:included(keys[0]), :open)
    reading.next(100)
  }))

  time("one read of everything, in pieces of 1", () => {
    var reading = prepared.keep_all(:open, :open), merged = List<Merged<T>>()
    for _ in 0..list_count * list_size { merged.append(reading.next(1)) }
    merged
  })
}

fn time_all<T: Copy + Ordered>(title: Str, lists: [List<T>]) {
  Console.print(title)
  time("join and sort", () => join_and_sort(lists))
  time("keep_all", () => tournament.keep_all(lists, (a, b) => a < b))
  time("keep_newest", () => tournament.keep_newest(lists, (a, b) => a < b, _ => false))
  time("combine", () => tournament.combine(lists, (a, b) => a < b, (edit _, _) => {}))
  time_reads(lists)
}

fn main() {
  var rng = random.new(1)
  numbers = List.filled_by(list_count, _ => {
    List.filled_by(list_size, _ => rng.below(list_count * list_size)).sorted()
  })

  time_all("Numbers", numbers)
  time_all("Text", numbers.map(list => list.map(n => "customer {n.zero_pad(8)}")))
}
