import tournament { Bound, Merged, Unsorted, keep_all, prepare }
import ./helpers { less }
import ./model {
  Entry, PieceSize, at, by_key, cut, each_sorted, is_within, stable_sort, to_the_end,
}
import ./rows { Row, by_letter, key, show, three_lists }

fn falling(a: Int, b: Int) -> Bool { a > b }

test "a piece may end among equal keys, and the next goes on from there" {
  lists = three_lists()
  prepared = prepare(lists, by_letter)
  var reading = prepared.keep_all(:included(key("c")), :excluded(key("e")))
  expect show(reading.next(2)) == "c3@0.2 c30@1.1"
  expect show(reading.next(0)) == ""
  expect show(reading.next(2)) == "c31@1.2 c300@2.0"
  expect show(reading.next(2)) == "dx@2.1"
  expect show(reading.next(2)) == ""
}

test "with falling keys, the start is the larger" {
  lists: List<List<Int>> = [[9, 7, 4], [8, 7, 1]]
  prepared = prepare(lists, falling)
  var high = prepared.keep_all(:included(8), :excluded(4))
  expect high.next(9) == [
    Merged { item: 8, source: at(1, 0) },
    Merged { item: 7, source: at(0, 1) },
    Merged { item: 7, source: at(1, 1) },
  ]

  var low = prepared.keep_all(:excluded(6), :included(0))
  expect low.next(9) == [Merged { item: 4, source: at(0, 2) }, Merged { item: 1, source: at(1, 2) }]
}

test "preparing reports an unsorted list" {
  lists: List<List<Int>> = [[1, 2, 3], [1, 5, 9, 8]]
  expect prepare(lists, less) fails Unsorted { list: 1, position: 3 }
}

test "preparing refuses just what a merge does" (lists: List<List<Entry>>) {
  _ = keep_all(lists, by_key) catch e {
    expect prepare(lists, by_key) fails Unsorted(fault) and fault == e
    return
  }

  expect prepare(lists, by_key) succeeds
}

fn by_column(a: Str, b: Str, column: Size) -> Bool { a[column] < b[column] }

test "items may borrow, and the comparison may have arguments of its own" {
  files: List<Text> = ["cat\nbee\nant\n", "owl\n"]
  lists = files.map(file => file.lines())
  prepared = prepare(lists, by_column(_, _, 1))
  var reading = prepared.keep_all(:excluded("rat"), :open)
  expect reading.next(9).map(each => each.item).join(" ") == "bee ant owl"
}

test "the pieces are the stable sort's results in the range" (
  drawn: List<List<Entry>>,
  start: Bound<Entry>,
  end: Bound<Entry>,
  drawn_sizes: List<PieceSize>,
) {
  lists = each_sorted(drawn)
  sizes = to_the_end(drawn_sizes)
  prepared = prepare(lists, by_key)
  var reading = prepared.keep_all(start, end)
  expected = stable_sort(lists).filter(each => is_within(each.item, start, end))
  expect sizes.map(size => reading.next(size)) == cut(expected, sizes)
}
