// Replacing some files by their merge, as README.md says to, changes no later read.
import tournament { prepare }
import ./model { Entry, Key, by_key, each_sorted, is_deletion }
import ./rows { Row, by_letter, has_expired, is_marker, rows }

// This is README.md's function.
fn merge_files(edit files: List<List<Row>>, first: Size, end: Size) {
  merged = tournament.keep_newest(files[first..end], by_letter, _ => false)
  files.remove_range(first, end)
  files.insert(first, merged.map(row => row.item))
}

fn read_at(files: [List<Row>], now: Int) -> List<Row> {
  prepared = prepare(files, by_letter)
  var reading = prepared.keep_newest(:open, :open, is_marker, has_expired(_, now))
  reading.next(Int.max_value()).map(row => row.item)
}

test "a deleted key or a replaced value doesn't come back when the newer files are merged" {
  (middle, at_time_4) = each(("ax/5", "b3"), ("a2/5", "a2/5 b3"))
  var files = rows(["a1", middle, "b3"])
  expected = rows([at_time_4, "b3"])
  expect [read_at(files, 4), read_at(files, 5)] == expected

  merge_files(edit files, 1, 3)
  expect files.size == 2
  expect [read_at(files, 4), read_at(files, 5)] == expected
}

type Time = Int where 0 <= it <= 3

data Drawn { key: Key, value: u8?, expires_at: Time? }

fn sorted_file(drawn: [Drawn]) -> List<Row> {
  drawn.sorted_by(each => each.key).map(each => {
    Row { key: "{each.key}", value: each.value.map(Int), expires_at: each.expires_at.map(Int) }
  })
}

test "whichever neighbors are merged, and however often, a read gives the same at any time" (
  drawn: List<List<Drawn>>,
  merges: List<(u8, u8)>,
) {
  original = drawn.map(sorted_file)
  var files = copy original
  for (skipped, taken) in merges {
    first = skipped % (files.size + 1)
    merge_files(edit files, first, first + taken % (files.size - first + 1))
  }

  for time in -1..=3 { expect read_at(files, time) == read_at(original, time) }
}

fn live_entries(lists: [List<Entry>]) -> List<Entry> {
  tournament.keep_newest(lists, by_key, is_deletion).map(each => each.item)
}

test "merging the newer lists first changes nothing, if that keeps the markers" (
  older: List<List<Entry>>,
  newer: List<List<Entry>>,
) {
  compacted = tournament.keep_newest(each_sorted(newer), by_key, _ => false).map(each => each.item)
  expect live_entries(each_sorted(older) + [compacted]) == live_entries(each_sorted(older + newer))
}
