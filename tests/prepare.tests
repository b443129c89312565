// Preparing panics if merging any one of the lists alone would.
import tournament { Unsorted, prepare }
import ./misuse { Sample, by_sensor_and_time, nan, no_order, panic_of, sample }

// Sensor 0 at time 0, and then sensor 1 at each of these times.
fn with_times(times: [F64]) -> List<Sample> {
  [sample(0, 0.0)] + times.map(time => sample(1, time))
}

test "a NaN in a key's last part is caught before a read can lose an entry to it" {
  lists: List<List<Sample>> = [with_times([1.0, nan, 2.0, each(3.0, nan)])]
  expect panic_of(() => _ = prepare(lists, by_sensor_and_time)) == no_order
}

test "an unsorted list is reported instead, even if it's a later one" {
  lists: List<List<Sample>> = [with_times([1.0, nan, 2.0, 3.0]), [sample(2, 0.0), sample(0, 0.0)]]
  expect prepare(lists, by_sensor_and_time) fails Unsorted { list: 1, position: 1 }
}

fn with_nan_last(a: Sample, b: Sample) -> Bool {
  by_sensor_and_time(a, b) or (a.sensor == b.sensor and b.time.is_nan() and not a.time.is_nan())
}

test "a NaN that the comparison gives a place is prepared, and a read loses nothing" {
  lists: List<List<Sample>> = [with_times([1.0, 2.0, 3.0, nan])]
  prepared = prepare(lists, with_nan_last)
  var reading = prepared.keep_all(:open, :excluded(sample(1, 3.0)))
  expect reading.next(9).map(each => each.item) == with_times([1.0, 2.0])
}
