// Keys that may hold a NaN, and drawn lists of them.
import ./panics { no_order }

pub const nan = F64.nan()

// A key in two parts. A NaN here only ties with the other keys of its own sensor.
pub data Sample { sensor: Int, time: F64, is_deletion: Bool = false }

pub fn sample(sensor: Int, time: F64) -> Sample { Sample { sensor, time } }

pub fn by_sensor_and_time(a: Sample, b: Sample) -> Bool {
  a.sensor < b.sensor or (a.sensor == b.sensor and a.time < b.time)
}

// Sensor 0 at time 0, and then sensor 1 at each of these times.
pub fn with_times(times: [F64]) -> List<Sample> {
  [sample(0, 0.0)] + times.map(time => sample(1, time))
}

pub type Digit = Int where 0 <= it <= 2
pub type Drawn = List<(Digit, Digit)>

pub fn samples(keys: Drawn) -> List<Sample> {
  keys.sorted().map(((sensor, time)) => sample(sensor, F64(time)))
}

// What a NaN for this sensor should panic with. It can only be seen beside two times that differ.
pub fn panic_for_nan(sensor: Digit, drawn: [Drawn]) -> Text? {
  keys = drawn.flat_map(list => list.filter(key => key.0 == sensor))
  if Set.of(keys).size > 1 { no_order } else { none }
}

// Lists with one NaN, for this sensor, between the keys that are ahead and behind in its own list.
pub data AroundNan {
  sensor: Digit,
  older: List<Drawn>,
  ahead: Drawn,
  behind: Drawn,
  newer: List<Drawn>,
}

pub fn AroundNan.lists(self) -> List<List<Sample>> {
  // What's behind the NaN needn't be in order with what's ahead of it.
  with_nan = samples(@ahead.filter(key => key.0 <= @sensor))
    + [sample(@sensor, nan)]
    + samples(@behind.filter(key => key.0 >= @sensor))

  @older.map(samples) + [with_nan] + @newer.map(samples)
}

pub fn AroundNan.expected_panic(self) -> Text? {
  panic_for_nan(@sensor, @older + [@ahead, @behind] + @newer)
}
