// Preparing panics if merging any one of the lists alone would.
import tournament { Unsorted, keep_all, prepare }
import ./helpers { in_order }
import ./panics { no_order, panic_of }
import ./samples { Digit, Sample, by_sensor_and_time, nan, sample, with_times }

test "a NaN in a key's last part is caught before a read can lose an entry to it" {
  lists: List<List<Sample>> = [with_times([1.0, nan, 2.0, each(3.0, nan)])]
  expect panic_of(() => _ = prepare(lists, by_sensor_and_time)) == no_order
}

test "so is one that's ahead of any of its sensor's times, if those differ" {
  var times = List.filled_by(each(2..=6), time => F64(time))
  times.insert(each(0..times.size), nan)
  lists: List<List<Sample>> = [with_times(times)]
  expect panic_of(() => _ = prepare(lists, by_sensor_and_time)) == no_order
}

test "an unsorted list is reported instead, even if it's a later one" {
  lists: List<List<Sample>> = [with_times([1.0, nan, 2.0, 3.0]), [sample(2, 0.0), sample(0, 0.0)]]
  expect prepare(lists, by_sensor_and_time) fails Unsorted { list: 1, position: 1 }
}

fn with_nan_last(a: Sample, b: Sample) -> Bool {
  by_sensor_and_time(a, b) or (a.sensor == b.sensor and b.time.is_nan() and not a.time.is_nan())
}

test "a NaN that the comparison gives a place is prepared, and a read loses nothing" {
  lists: List<List<Sample>> = [with_times([1.0, 2.0, 3.0, nan])]
  prepared = prepare(lists, with_nan_last)
  var reading = prepared.keep_all(:open, :excluded(sample(1, 3.0)))
  expect reading.next(9).map(each => each.item) == with_times([1.0, 2.0])
}

test "README.md's limit: a NaN that its own list doesn't give away can still mislead a read" {
  lists: List<List<Sample>> = [with_times([1.0, nan, 1.0, nan])]
  prepared = prepare(lists, by_sensor_and_time)
  var reading = prepared.keep_all(:open, :excluded(sample(1, 9.0)))
  expect reading.next(9).map(each => each.item) == with_times([1.0])
}

fn expect_panic_of_a_merge<T: Copy + Owned>(drawn: [List<T>], take before: fn(T, T) -> Bool) {
  lists = drawn.map(items => in_order(items, before))
  preparing = panic_of(() => _ = prepare(lists, before))
  alone = lists.filter_map(items => panic_of(() => _ = keep_all([items], before)))
  if not alone.is_empty() {
    expect preparing == alone[0]
  } else if preparing is not none {
    expect preparing == panic_of(() => _ = keep_all(lists, before))
  }
}

test "preparing panics if one list's merge would, and only if some merge would, with any NaNs" (
  drawn: List<List<(Bool, Digit?)>>,
) {
  lists = drawn.map(keys => keys.map(((is_second, time)) => {
    sample(Int(is_second), time.map(F64) else nan)
  }))

  expect_panic_of_a_merge(lists, by_sensor_and_time)
}

type Key = Int where 0 <= it <= 4

// Whether each key is before each. Every comparison of five keys is one of these.
type Table = [[Bool; 5]; 5]

fn by_table(a: Key?, b: Key?, table: Table) -> Bool {
  high = b else return false
  low = a else return true
  table[low][high]
}

test "the same goes for any comparison at all" (drawn: List<List<Key>>, table: Table) {
  // This key is before all the others, so trying them against it shows nothing.
  lowest: List<Key?> = [none]
  lists = [lowest] + drawn.map(keys => keys.map(key => some(key)))
  expect_panic_of_a_merge(lists, by_table(_, _, table))
}
