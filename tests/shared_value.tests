// A large value that a read's tests go by is never copied, if it's passed as README.md shows.
import sim
import tournament { Merged, prepare }
import ./any_read { start_read }
import ./helpers { less, nothing_is_a_marker }
import ./model { Merge, at }

fn is_withdrawn(id: Int, withdrawn: Frozen<Set<Int>>) -> Bool { withdrawn.has(id) }

fn negative_ids(count: Size) -> Set<Int> { Set.of(List.filled_by(count, n => -1 - n)) }

test "a thousand reads share a set of a million, whichever test asks it" {
  set_time_limit(120s)
  is_for_markers = each(false, true)
  lists = List.filled_by(500, list => List.filled_by(10_000, position => 500 * position + list))
  withdrawn = Frozen.of(negative_ids(1_000_000))
  prepared = prepare(lists, less)
  for start in 0..4_000_000 by 4000 {
    bytes = sim.bytes_allocated(() => {
      var reading = if is_for_markers {
        prepared.keep_newest(:included(start), :open, is_withdrawn(_, withdrawn))
      } else {
        prepared.keep_newest(
          :included(start),
          :open,
          nothing_is_a_marker,
          is_withdrawn(_, withdrawn),
        )
      }

      expect reading.next(1) == [Merged { item: start, source: at(0, start / 500) }]
    })

    // The ids alone take 8 MB.
    expect bytes < 100 * lists.size
  }
}

// What it takes to prepare, and to make a read in which every function that's kept has the set.
fn bytes_for_a_read(merge: Merge, set_size: Size) -> Int {
  lists: List<List<Int>> = [[1, 2, 3], [2, 4]]
  withdrawn = Frozen.of(negative_ids(set_size))
  sim.bytes_allocated(() => {
    prepared = prepare(lists, is_lower(_, _, withdrawn))
    var reading = start_read(
      merge,
      prepared,
      is_expired: is_withdrawn(_, withdrawn),
      is_deletion: is_withdrawn(_, withdrawn),
    )

    reading.finish(size: 1)
  })
}

fn is_lower(a: Int, b: Int, withdrawn: Frozen<Set<Int>>) -> Bool {
  (withdrawn.has(a), a) < (withdrawn.has(b), b)
}

test "no kind of read takes more memory for a larger value, whichever function has it" {
  merge = each(Merge.all)
  expect bytes_for_a_read(merge, each(100, 10_000)) == bytes_for_a_read(merge, 1)
}
