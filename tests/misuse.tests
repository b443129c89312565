// The caller's bugs that would spoil a result without a word, and so panic.
import tournament { Unsorted, combine, keep_all, keep_newest }
import ./model { Merge }
import ./panics { both_ways, key_changed, no_order, not_strict, panic_of }
import ./samples { AroundNan, Sample, by_sensor_and_time, nan, sample, with_times }

fn run<T: Copy>(merge: Merge, lists: [List<T>], before: fn(T, T) -> Bool) {
  match merge {
    :keep_all => _ = keep_all(lists, before)
    :keep_newest => _ = keep_newest(lists, before, _ => false)
    :combine => _ = combine(lists, before, (edit _, _) => {})
  }
}

test "a comparison that isn't strict is caught" {
  merge = each(Merge.all)
  expect panic_of(() => run<Int>(merge, [[], [1], [1]], (a, b) => a <= b)) == not_strict
}

test "it's caught whichever list has the only items, and however many there are" {
  merge = each(Merge.all)
  count = each(1..=4)
  filled = each(0..count)
  items = each<List<Int>>([1], [1, 1], [1, 2, 3])
  lists = List.filled_by(count, list => if list == filled { copy items } else { List<Int>() })
  expect panic_of(() => run(merge, lists, (a, b) => a <= b)) == not_strict
}

test "a NaN can't make an unsorted list pass for sorted" {
  merge = each(Merge.all)
  expect panic_of(() => run<F64>(merge, [[3.0, nan, 1.0], [2.0]], (a, b) => a < b)) == no_order
  expect panic_of(() => run<F64>(merge, [[3.0, nan, 1.0]], (a, b) => a < b)) == no_order
}

data Reading { key: F64, is_deletion: Bool = false }

fn live_keys(lists: [List<Reading>], before: fn(F64, F64) -> Bool) -> List<F64> {
  keep_newest(lists, (a, b) => before(a.key, b.key), reading => reading.is_deletion)
    .map(each => each.item.key)
}

const nan_marker = Reading { key: nan, is_deletion: true }

test "a marker whose key is NaN is caught before it hides anything" {
  lists: List<List<Reading>> = [[Reading { key: 1.0 }, Reading { key: 2.0 }], [nan_marker]]
  expect panic_of(() => _ = live_keys(lists, (a, b) => a < b)) == no_order
}

// `<` gives the same answers for 1 and NaN as for 1 and 1. See rule 7 in NOTES.md.
test "beside just one other key, a NaN passes for that key, unless the comparison gives it a place" {
  lists: List<List<Reading>> = [[Reading { key: 1.0 }], [nan_marker]]
  expect live_keys(lists, (a, b) => a < b).is_empty()
  expect live_keys(lists, (a, b) => a < b or (b.is_nan() and not a.is_nan())) == [1.0]
}

test "one NaN is caught wherever it is, among any keys that aren't all equal" {
  layout = each<List<List<F64>>>(
    [[], [1.0, 1.0, 2.0], []],
    [[1.0], [2.0]],
    [[2.0, 2.0], [], [1.0]],
    [[1.0], [1.0], [1.0, 5.0]],
  )

  var lists = copy layout
  list = each(0..lists.size)
  lists[list].insert(each(0..=lists[list].size), nan)
  expect panic_of(() => run(:keep_all, lists, (a, b) => a < b)) == no_order
}

test "NaNs that were sorted to the start or the end of every list are caught" {
  lists = each<List<List<F64>>>(
    [[nan, nan, 1.0, 2.0], [nan, nan, 3.0]],
    [[1.0, nan, nan], [2.0, nan, nan]],
  )

  expect panic_of(() => run(:keep_all, lists, (a, b) => a < b)) == no_order
}

test "an unsorted list is reported, even if an earlier list has a NaN" {
  expect run<F64>(each(Merge.all), [[1.0, 2.0, nan], [5.0, 4.0]], (a, b) => a < b) fails Unsorted {
    list: 1,
    position: 1,
  }
}

test "a NaN in a key's second part is caught too" {
  lists = each<List<List<Sample>>>(
    // The marker would hide time 2.
    [
      [sample(0, 0.0), sample(1, 1.0), sample(1, 2.0)],
      [Sample { sensor: 1, time: nan, is_deletion: true }],
    ],
    // All of sensor 1 would be combined into one item.
    [[sample(0, 0.0), sample(1, nan)], [sample(1, 1.0), sample(1, 2.0), sample(1, 3.0)]],
    // The list would pass for sorted.
    [[sample(0, 0.0), sample(1, 3.0), sample(1, nan), sample(1, 1.0)]],
  )

  merge = each(Merge.all)
  expect panic_of(() => run(merge, lists, by_sensor_and_time)) == no_order
}

test "one NaN is caught exactly if its sensor has two times that differ, wherever they are" (
  merge: Merge,
  drawn: AroundNan,
) {
  lists = drawn.lists()
  expect panic_of(() => run(merge, lists, by_sensor_and_time)) == drawn.expected_panic()
}

// Drawn lists mostly give a NaN away several times over. Here there's just one sign of it.
test "it's caught if all of one time are ahead of it, and all of another behind" {
  (ahead, behind) = each((1.0, 2.0), (2.0, 1.0))
  times = List.filled(each(1..=3), ahead) + [nan] + List.filled(each(1..=3), behind)
  lists: List<List<Sample>> = [with_times(times)]
  expect panic_of(() => run(:keep_all, lists, by_sensor_and_time)) == no_order
}

test "a comparison that's only like <= for the last keys is caught" {
  lists: List<List<Reading>> = [
    [Reading { key: 1.0 }, Reading { key: nan }],
    [Reading { key: 2.0 }, nan_marker],
  ]

  // This is the README's comparison, without its last condition.
  expect panic_of(() => _ = live_keys(lists, (a, b) => a < b or b.is_nan())) == both_ways
}

test "so is one that doesn't ask whether a key's first parts are equal" {
  merge = each(Merge.all)
  lists: List<List<(Int, Int)>> = [[(1, 2)], [(2, 1)]]
  expect panic_of(() => run(merge, lists, (a, b) => a.0 < b.0 or a.1 < b.1)) == both_ways
}

test "infinities, and zeros of either sign, are keys like any other" {
  huge = F64.infinity()
  merged = keep_all<F64>([[0.0, huge, huge], [-huge, -0.0]], (a, b) => a < b)
  expect merged.map(each => each.source.list) == [1, 0, 1, 0, 0]
}

test "a function that changes the key, either way, is caught" {
  step = each(-1, 1)
  expect panic_of(() => {
    _ = combine<Int>([[1], [1]], (a, b) => a < b, (edit key, _) => key += step)
  }) == key_changed
}

data Row { key: Int, is_trigger: Bool = false }

test "it's caught for any key, however many entries that has, and at whichever one it changes" {
  step = each(-1, 1)
  key = each(10, 20, 30)
  count = each(2, 3, 4, 300)
  trigger = each(1, count / 2, count - 1)
  lists = List.filled_by(count, list => {
    [10, 20, 30].map(each => Row { key: each, is_trigger: each == key and list == trigger })
  })

  expect panic_of(() => {
    _ = combine(
      lists,
      (a, b) => a.key < b.key,
      (edit total, next) => {
        if next.is_trigger { total.key += step }
      },
    )
  }) == key_changed
}

test "a function that turns a key into NaN is caught, if there's another key" {
  key = each(1.0, 2.0, 3.0)
  expect panic_of(() => {
    _ = combine<F64>([[1.0, 2.0, 3.0], [key]], (a, b) => a < b, (edit total, _) => total = nan)
  }) == key_changed
}
