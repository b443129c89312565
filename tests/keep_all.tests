import random
import tournament { Merged, keep_all }
import ./model { Entry, Key, at, by_key, each_sorted, stable_sort }

test "equal keys come out in order of list, and then of position" {
  expect keep_all<Int>([[2, 2, 9], [], [1, 2]], (a, b) => a < b) == [
    Merged { item: 1, source: at(2, 0) },
    Merged { item: 2, source: at(0, 0) },
    Merged { item: 2, source: at(0, 1) },
    Merged { item: 2, source: at(2, 1) },
    Merged { item: 9, source: at(0, 2) },
  ]
}

test "no lists, or only empty ones, give an empty list" {
  expect keep_all(List.filled(each(0..5), List<Entry>()), by_key).is_empty()
}

test "the comparison decides the order" {
  merged = keep_all<Int>([[Int.max_value(), 0], [7, Int.min_value()]], (a, b) => a > b)
  expect merged.map(each => each.item) == [Int.max_value(), 7, 0, Int.min_value()]
}

test "items may borrow from the files that they were read from" {
  files: List<Text> = ["ant\ncat\n", "bee\n"]
  merged = keep_all(files.map(file => file.lines()), (a, b) => a < b)
  expect merged.map(each => each.item).join(" ") == "ant bee cat"
}

test "the result is a stable sort of the lists joined end to end" (drawn: List<List<Entry>>) {
  lists = each_sorted(drawn)
  expect keep_all(lists, by_key) == stable_sort(lists)
}

test "a bracket of any size is stable, whether or not it's a power of two" {
  count = each(1..=70)
  var rng = random.new(u64(count))
  lists = each_sorted(List.filled_by(count, _ => List.filled_by(rng.below(5), _ => Entry {
    key: Key(rng.below(6)),
  })))

  expect keep_all(lists, by_key) == stable_sort(lists)
}
