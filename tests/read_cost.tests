// Once the lists are prepared, a read costs a search in each, and then only what it passes.
import sim
import tasks
import tournament { Bound, Prepared, Source, prepare }
import ./any_read { start_read }
import ./helpers { less }
import ./model { Merge, at }

// A function that's kept can't count its calls. So this one allocates, which a test can measure.
fn allocating_less(a: Int, b: Int) -> Bool {
  keys: List<Int> = [a, b]
  keys.sorted()[1] != a
}

// How many comparisons the work makes, after the lists have been prepared.
fn comparisons_in(lists: [List<Int>], work: fn(Prepared<Int>)) -> Int {
  plain = prepare(lists, less)
  allocating = prepare(lists, allocating_less)
  extra = sim.bytes_allocated(() => work(allocating)) - sim.bytes_allocated(() => work(plain))
  extra / sim.bytes_allocated(() => _ = allocating_less(1, 2))
}

// Asks for some pieces of one, and returns each result's key and first source.
fn one_by_one(
  merge: Merge,
  prepared: Prepared<Int>,
  start: Bound<Int>,
  end: Bound<Int>,
  pieces: Size,
  is_expired: (fn(Int) -> Bool)? = none,
) -> List<(Int, Source)> {
  var reading = start_read(merge, prepared, start, end, is_expired)
  var results = List<(Int, Source)>()
  for _ in 0..pieces {
    results += reading.next(1).map(each => (each.item, each.source))
  }

  results
}

fn interleaved(count: Size, size: Size) -> List<List<Int>> {
  List.filled_by(count, list => List.filled_by(size, position => count * position + list))
}

test "100 pieces of one, from 500 lists of 10,000, take fewer than 25,000 comparisons" {
  set_time_limit(120s)
  merge = each(Merge.all)
  made = comparisons_in(interleaved(500, 10_000), prepared => {
    expect one_by_one(merge, prepared, :included(2_500_000), :excluded(4_000_000), 100)
      == List.filled_by(100, list => (2_500_000 + list, at(list, 5000)))
  })

  // No search of 10,000 can take fewer than 13, so a count that's lower would be a faulty one.
  expect 500 * 13 < made < 25_000
}

fn is_odd(key: Int) -> Bool { key % 2 == 1 }

test "so do 100 pieces of one, if every other entry has expired" {
  set_time_limit(120s)
  merge = each(Merge.all)
  made = comparisons_in(interleaved(500, 10_000), prepared => {
    expect one_by_one(merge, prepared, :included(2_500_000), :excluded(4_000_000), 100, is_odd)
      == List.filled_by(100, n => (2_500_000 + 2 * n, at(2 * n, 5000)))
  })

  expect 500 * 13 < made < 25_000
}

fn must_not_be_asked(_key: Int) -> Bool { panic("the expiry test was called") }

test "an expiry test adds no comparison to starting a read" {
  merge = each(Merge.all)
  lists = interleaved(20, 100)
  with_test = comparisons_in(lists, prepared => {
    _ = one_by_one(merge, prepared, :included(500), :open, 0, must_not_be_asked)
  })

  expect with_test
    == comparisons_in(lists, prepared => _ = one_by_one(merge, prepared, :included(500), :open, 0))
}

test "an expired entry costs no more than another, and a piece stops at its last result" {
  merge = each(Merge.all)
  lists = interleaved(each(1, 5, 300), 1000)
  with_test = comparisons_in(lists, prepared => {
    expect one_by_one(merge, prepared, :open, :open, 1, differs(_, 499)).size == 1
  })

  expect with_test
    <= comparisons_in(lists, prepared => _ = one_by_one(merge, prepared, :open, :open, 500))
}

fn differs(key: Int, other: Int) -> Bool { key != other }

test "a read doesn't walk over the keys that tie with its bounds" {
  merge = each(Merge.all)
  lists = List.filled(4, List<Int>.filled(4096, 1) + List<Int>.filled(4096, 2))
  made = comparisons_in(lists, prepared => {
    _ = one_by_one(merge, prepared, :excluded(1), :included(2), 0)
  })

  // Each bound takes a search for its first tie in each list, and two more for its last.
  expect made <= 2 * lists.size * (3 * 14 + 5)
}

test "in pieces of one, an entry costs a comparison for each round of the bracket, and a few more" {
  merge = each(Merge.all)
  (count, rounds) = each((1, 0), (2, 1), (5, 3), (256, 8), (300, 9))
  items = count * 20
  made = comparisons_in(interleaved(count, 20), prepared => {
    expect one_by_one(merge, prepared, :open, :open, items).size == items
  })

  checks = match merge {
    :keep_all => 2
    :keep_newest => 3
    :combine => 4
  }

  expect made <= count - 1 + items * (rounds + checks)
}

// A look at every list needn't compare anything. Here it would be 400 million looks.
test "a piece's other work doesn't grow with the number of lists either" {
  merge = each(Merge.all)
  lists = interleaved(20_000, 1)
  limits = tasks.Limits { cpu: :total(100ms) }
  expect tasks.isolated(limits, () => {
    one_by_one(merge, prepare(lists, less), :open, :open, 2 * lists.size).size
  }) == lists.size
}

test "nor does that of passing an expired entry" {
  merge = each(Merge.all)
  lists = interleaved(20_000, 1)
  limits = tasks.Limits { cpu: :total(100ms) }
  expect tasks.isolated(limits, () => {
    one_by_one(merge, prepare(lists, less), :open, :open, lists.size, is_odd).size
  }) == lists.size / 2
}

data Refused {}

test "nor does that of a request which fails" {
  lists = interleaved(10_000, 1) + interleaved(10_000, 1)
  limits = tasks.Limits { cpu: :total(100ms) }
  expect tasks.isolated(limits, () => {
    prepared = prepare(lists, less)
    var reading = prepared.combine(:open, :open), keys = 0
    for _ in 0..10_000 {
      _ = reading.next(2, (edit _, _) => fail Refused {}) catch _ {}
      keys += reading.next(1, (edit _, _) => {}).size
    }

    keys
  }) == 10_000
}

fn words() -> List<Text> {
  List.filled_by(1000, n => "a rather long word, number {n.zero_pad(3)}")
}

test "preparing copies no item" {
  lists: List<List<Text>> = [words(), words()]
  expect sim.bytes_allocated(() => _ = prepare(lists, less)) == 0
}

test "preparing takes a few comparisons for each entry, however many of them tie" {
  (keys, most) = each((1000, 5), (10, 9), (1, 12))
  lists = List.filled(each(1, 50), List.filled_by(1000, position => position * keys / 1000))
  expect sim.bytes_allocated(() => _ = prepare(lists, less)) == 0
  made = sim.bytes_allocated(() => _ = prepare(lists, allocating_less))
    / sim.bytes_allocated(() => _ = allocating_less(1, 2))

  expect lists.size * 1000 < made <= lists.size * 1000 * most
}

fn by_rank(a: Text, b: Text, ranks: Map<Text, Int>) -> Bool { ranks[a] < ranks[b] }

test "a read doesn't copy the arguments that are stored with the comparison" {
  lists: List<List<Text>> = [words()]
  var ranks = Map<Text, Int>()
  for rank, word in lists[0] { ranks[word] = rank }
  prepared = prepare(lists, by_rank(_, _, ranks))
  expect sim.bytes_allocated(() => {
    var reading = prepared.combine(:open, :open)
    _ = reading.next(1, (edit _, _) => {})
  }) < 2000
}
