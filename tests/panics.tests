// The package's panic messages, and how a test catches one.
import runtime
import sim
import tasks

pub const not_strict = "the comparison puts an item before itself: use < or >, and not <= or >="
pub const both_ways = "the comparison puts two keys each before the other"
pub const no_order = "a key ties with two keys that differ, as a NaN does"
pub const key_changed = "the function that combines equal keys changed the key"

pub type Ending<R> = returned(R) | panicked(Text?)

pub fn ending_of<R: Copy + Owned, E: Copy>(work: concurrent fn() -> R fails E) -> Ending<R> {
  sim.allow_panics(1)
  result = tasks.isolated(work) catch tasks.StopReport(_) {
    return :panicked(runtime.last_stop()?.message)
  }

  :returned(result)
}

// The message that the work panics with, or none if it doesn't.
pub fn panic_of<E: Copy>(work: concurrent fn() fails E) -> Text? {
  if ending_of(work) is :panicked(message) { message } else { none }
}
