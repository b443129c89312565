// A read catches the caller's bugs as a merge does, wherever its pieces are cut.
import tournament { Bound, prepare }
import ./any_read { start_read }
import ./helpers { less }
import ./model { Merge }
import ./panics { both_ways, key_changed, no_order, not_strict, panic_of }
import ./samples {
  AroundNan, Digit, Drawn, Sample, by_sensor_and_time, nan, panic_for_nan, sample, samples,
  with_times,
}

// Reads a range to its end, in pieces of one size.
fn read_out<T: Copy>(
  merge: Merge,
  lists: [List<T>],
  take before: fn(T, T) -> Bool,
  start: Bound<T> = :open,
  end: Bound<T> = :open,
  size: Int = 1,
  is_expired: (fn(T) -> Bool)? = none,
) {
  prepared = prepare(lists, before)
  var reading = start_read(merge, prepared, start, end, is_expired)
  reading.finish(size)
}

fn at_most(a: Int, b: Int) -> Bool { a <= b }

test "preparing panics as a merge does before its first item" {
  expect panic_of(() => _ = prepare<Int>([[], [1]], at_most)) == not_strict
  expect panic_of(() => _ = prepare<F64>([[3.0, nan, 1.0], [2.0]], less)) == no_order
}

test "a negative size panics" {
  expect panic_of(() => read_out<Int>(each(Merge.all), [[1]], less, size: -1)) is not none
}

fn either_part_is_less(a: (Int, Int), b: (Int, Int)) -> Bool { a.0 < b.0 or a.1 < b.1 }

test "two keys that are each before the other are caught, even in different pieces" {
  merge = each(Merge.all)
  size = each(1, 2)
  lists: List<List<(Int, Int)>> = [[(1, 2)], [(2, 1)]]
  expect panic_of(() => read_out(merge, lists, either_part_is_less, size: size)) == both_ways
}

test "a read of a whole sensor catches one NaN exactly if a merge does" (
  merge: Merge,
  drawn: AroundNan,
  extra_size: Digit,
) {
  lists = drawn.lists()
  start: Bound<Sample> = :included(sample(drawn.sensor, 0.0))
  end: Bound<Sample> = :included(sample(drawn.sensor, 2.0))
  expect panic_of(() => read_out(merge, lists, by_sensor_and_time, start, end, 1 + extra_size))
    == drawn.expected_panic()
}

fn has_no_time(entry: Sample) -> Bool { entry.time.is_nan() }

test "a NaN is caught even if its entry has expired" {
  merge = each(Merge.all)
  lists: List<List<Sample>> = [[sample(0, 0.0), sample(1, 1.0), sample(1, 2.0)], [sample(1, nan)]]
  expect panic_of(() => _ = prepare(lists, by_sensor_and_time)) is none
  expect panic_of(() => read_out(merge, lists, by_sensor_and_time, is_expired: has_no_time))
    == no_order
}

test "a NaN that's left out of the range doesn't cut the other lists short" {
  lists: List<List<Sample>> = [[sample(0, 0.0), sample(1, nan)], [sample(1, 1.0), sample(1, 2.0)]]
  prepared = prepare(lists, by_sensor_and_time)
  var reading = prepared.keep_all(:open, :excluded(sample(1, 9.0)))
  expect reading.next(9).map(each => each.item.time) == [0.0, 1.0, 2.0]
}

test "a function that changes a key, even to NaN, is caught wherever the pieces are cut" {
  key = each(1.0, 2.0, 3.0)
  changed = each(key - 0.5, key + 0.5, nan)
  size = each(1, 2, 3)
  lists: List<List<F64>> = [[1.0, 2.0, 3.0], [key]]
  expect panic_of(() => {
    prepared = prepare(lists, less)
    var reading = prepared.combine(:open, :open)
    while reading.next(size, (edit total, _) => total = changed).size == size {}
  }) == key_changed
}

data Refused {}

test "a key that became NaN is still caught after a request has failed" {
  lists: List<List<F64>> = [[1.0, 2.0, 3.0], [1.0, 2.0]]
  expect panic_of(() => {
    prepared = prepare(lists, less)
    var reading = prepared.combine(:open, :open)
    _ = reading.next(1, (edit total, _) => total = nan)
    _ = reading.next(1, (edit _, _) => fail Refused {}) catch _ {}
    _ = reading.next(1, (edit _, _) => {})
  }) == key_changed
}

// Puts the key at either end of a range, included or not, and returns what that read panics with.
fn panic_of_bound<T: Copy>(lists: [List<T>], take before: fn(T, T) -> Bool, key: T) -> Text? {
  merge = each(Merge.all)
  bound = each<Bound<T>>(:included(key), :excluded(key))
  (start, end) = each<(Bound<T>, Bound<T>)>((bound, :open), (:open, bound))
  panic_of(() => read_out(merge, lists, before, start, end))
}

test "a NaN for either bound panics" {
  expect panic_of_bound<F64>([[1.0], [2.0]], less, nan) == no_order
}

test "it panics as the read starts, even with no key in reach" {
  merge = each(Merge.all)
  lists: List<List<F64>> = [[1.0], [2.0]]
  prepared = prepare(lists, less)
  expect panic_of(() => _ = start_read(merge, prepared, :included(9.0), :included(nan))) == no_order
}

test "a NaN bound panics exactly if preparing would for such a key" (drawn: List<List<Digit>>) {
  lists = drawn.map(keys => keys.sorted().map(key => F64(key)))
  with_key = lists + [[nan].list()]
  expect panic_of_bound(lists, less, nan) == panic_of(() => _ = prepare(with_key, less))
}

fn less_or_nan(a: F64, b: F64) -> Bool { a < b or b.is_nan() }
fn nan_last(a: F64, b: F64) -> Bool { a < b or (b.is_nan() and not a.is_nan()) }

test "so does one that the comparison puts before itself" {
  expect panic_of_bound<F64>([[1.0], [2.0]], less_or_nan, nan) == not_strict
}

test "a NaN is a bound like any other if the comparison gives it a place" {
  lists: List<List<F64>> = [[1.0, nan], [2.0]]
  prepared = prepare(lists, nan_last)
  var reading = prepared.keep_all(:open, :excluded(nan))
  expect reading.next(9).map(each => each.item) == [1.0, 2.0]
}

test "a NaN in a bound's last part is caught exactly if its sensor has two times that differ" (
  sensor: Digit,
  drawn: List<Drawn>,
) {
  expect panic_of_bound(drawn.map(samples), by_sensor_and_time, sample(sensor, nan))
    == panic_for_nan(sensor, drawn)
}

test "the search for the end doesn't stop at a NaN, and leave it unseen with keys still to come" {
  var times = List.filled(each(1..=6), 1.0)
  times.insert(each(0..times.size), nan)
  lists: List<List<Sample>> = [with_times(times), [sample(1, 2.0)]]
  end: Bound<Sample> = :excluded(sample(1, 9.0))

  // The NaN's own list doesn't give it away, so neither preparing nor starting the read panics.
  prepared = prepare(lists, by_sensor_and_time)
  _ = prepared.keep_all(:open, end)
  size = each(1, 9)
  expect panic_of(() => read_out(:keep_all, lists, by_sensor_and_time, :open, end, size))
    == no_order
}

test "a NaN that passes for its sensor's one time in a merge does so in a read" {
  lists: List<List<Sample>> = [[sample(0, 0.0), sample(0, nan), sample(0, 0.0)]]
  prepared = prepare(lists, by_sensor_and_time)
  end = each<Bound<Sample>>(:included(sample(0, 2.0)), :excluded(sample(0, 2.0)))
  var reading = prepared.keep_all(:open, end)
  expect reading.next(9).map(each => each.source.position) == [0, 1, 2]
}

fn refuse(edit _total: Sample, _next: Sample) { fail Refused {} }

// A merge adds each entry as it's popped, and a read pops all of a key's entries before it adds
// any.
test "if `add` fails ahead of the entry that gives a NaN away, a merge fails and a read panics" {
  lists: List<List<Sample>> = [with_times([nan]), [sample(1, 1.0)], [sample(1, 2.0)]]
  expect tournament.combine(lists, by_sensor_and_time, refuse) fails Refused {}

  expect panic_of(() => _ = prepare(lists, by_sensor_and_time)) is none
  expect panic_of(() => {
    prepared = prepare(lists, by_sensor_and_time)
    var reading = prepared.combine(:open, :open)
    _ = reading.next(9, refuse)
  }) == no_order
}

fn change_or_refuse(edit total: Int, next: Int) {
  if total != next { fail Refused {} }
  total += 1
}

test "a key is checked once its total is complete, so a failure for a later entry comes first" {
  lists: List<List<Int>> = [[1], [1], [1]]
  expect tournament.combine(lists, less, change_or_refuse) fails Refused {}
  prepared = prepare(lists, less)
  var reading = prepared.combine(:open, :open)
  expect reading.next(1, change_or_refuse) fails Refused {}
}
