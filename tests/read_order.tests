// A read's range and its equal keys follow the comparison.
import tournament { prepare }
import ./rows { Row, has_expired, is_marker, key, rows, show, show_combined, sum }

fn falling(a: Row, b: Row) -> Bool { a.key > b.key }

test "the keys may fall, with an entry that has expired in the range" {
  lists = rows(["d1 c2 b3 a4", "c20/5 b30 a40"])
  prepared = prepare(lists, falling)
  var newest =
    prepared.keep_newest(:excluded(key("d")), :included(key("b")), is_marker, has_expired(_, 5))
  expect show(newest.next(9)) == "b30@1.1"

  var totals = prepared.combine(:excluded(key("d")), :included(key("b")), has_expired(_, 5))
  expect show_combined(totals.next(9, sum)) == "c2@0.1 b33@0.2,1.1"
}

fn ignoring_case(a: Row, b: Row) -> Bool { a.key.lower_ascii() < b.key.lower_ascii() }

test "keys and bounds that are spelled differently may be equal" {
  lists = rows(["a1 b2 c3", "B20 C30"])
  prepared = prepare(lists, ignoring_case)
  var newest = prepared.keep_newest(:included(key("B")), :excluded(key("c")), is_marker)
  expect show(newest.next(9)) == "B20@1.0"

  var totals = prepared.combine(:included(key("B")), :excluded(key("c")))
  expect show_combined(totals.next(9, sum)) == "b22@0.1,1.0"
}
