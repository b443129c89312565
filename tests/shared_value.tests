// A large value that a read's tests go by is never copied, if it's passed as README.md shows.
import sim
import tournament { Merged, prepare }
import ./model { at }

fn less(a: Int, b: Int) -> Bool { a < b }
fn nothing_is_a_marker(_id: Int) -> Bool { false }

fn is_withdrawn(id: Int, withdrawn: Set<Int>) -> Bool { withdrawn.has(id) }

fn negative_ids(count: Size) -> Set<Int> { Set.of(List.filled_by(count, n => -1 - n)) }

test "a thousand reads share a set of a million, whichever test asks it" {
  set_time_limit(120s)
  is_for_markers = each(false, true)
  lists = List.filled_by(500, list => List.filled_by(10_000, position => 500 * position + list))
  withdrawn = negative_ids(1_000_000)
  prepared = prepare(lists, less)
  for start in 0..4_000_000 by 4000 {
    bytes = sim.bytes_allocated(() => {
      var reading = if is_for_markers {
        prepared.keep_newest(:included(start), :open, is_withdrawn(_, withdrawn))
      } else {
        prepared.keep_newest(
          :included(start),
          :open,
          nothing_is_a_marker,
          is_withdrawn(_, withdrawn),
        )
      }

      expect reading.next(1) == [Merged { item: start, source: at(0, start / 500) }]
    })

    // The ids alone take 8 MB.
    expect bytes < 100 * lists.size
  }
}
