// A read that's given an expiry test passes over the entries that have expired.
import tournament { Bound, prepare }
import ./model {
  Entry, Expiry, PieceSize, by_key, cut, each_sorted, is_deletion, is_expired, is_within,
  newest_entries, stable_sort, to_the_end,
}
import ./rows {
  Negative, Row, by_letter, has_expired, is_marker, key, rows, show, show_combined, sum,
}

fn expiring_lists() -> List<List<Row>> {
  rows(["a1/5 b2/5 c3 e5/9", "b20 c30/9 dx/5 e50/9 f6", "c300 g7/5"])
}

test "expired entries count toward positions, but not toward a piece" {
  lists = expiring_lists()
  prepared = prepare(lists, by_letter)
  var reading = prepared.keep_all(:open, :open, has_expired(_, 5))
  expect show(reading.next(3)) == "b20@1.0 c3@0.2 c30@1.1"
  expect show(reading.next(3)) == "c300@2.0 e5@0.3 e50@1.3"
  expect show(reading.next(3)) == "f6@1.4"
}

test "the pieces are the stable sort's results in the range that haven't expired" (
  drawn: List<List<Entry>>,
  start: Bound<Entry>,
  end: Bound<Entry>,
  expiry: Expiry,
  drawn_sizes: List<PieceSize>,
) {
  lists = each_sorted(drawn)
  sizes = to_the_end(drawn_sizes)
  prepared = prepare(lists, by_key)
  var reading = prepared.keep_all(start, end, is_expired(_, expiry))
  expected = stable_sort(lists).filter(each => {
    is_within(each.item, start, end) and not is_expired(each.item, expiry)
  })

  expect sizes.map(size => reading.next(size)) == cut(expected, sizes)
}

test "each read keeps its own test" {
  lists = expiring_lists()
  prepared = prepare(lists, by_letter)
  var now = 5
  var reading = prepared.keep_newest(:open, :open, is_marker, has_expired(_, now))
  expect show(reading.next(2)) == "b20@1.0 c300@2.0"

  now = 9
  var later = prepared.keep_newest(:open, :open, is_marker, has_expired(_, now))
  expect show(later.next(10)) == "b20@1.0 c300@2.0 f6@1.4"

  expect show(reading.next(2)) == "e50@1.3 f6@1.4"
  expect show(reading.next(2)) == ""
}

test "a replaced value or a deleted key doesn't come back when the newest entry expires" {
  newest = each("a2/5", "ax/5")
  lists = rows(each<List<Text>>(["a1 b2", newest], ["a1 {newest} b2"]).map(list => list[..]))
  prepared = prepare(lists, by_letter)
  var reading = prepared.keep_newest(:open, :open, is_marker, has_expired(_, 5))
  expect reading.next(1).map(each => each.item.key).join(" ") == "b"
}

test "the pieces are the range's newest entries that aren't markers and haven't expired" (
  drawn: List<List<Entry>>,
  start: Bound<Entry>,
  end: Bound<Entry>,
  expiry: Expiry,
  drawn_sizes: List<PieceSize>,
) {
  lists = each_sorted(drawn)
  sizes = to_the_end(drawn_sizes)
  prepared = prepare(lists, by_key)
  var reading = prepared.keep_newest(start, end, is_deletion, is_expired(_, expiry))
  expected = newest_entries(lists).filter(each => {
    is_within(each.item, start, end)
      and not each.item.is_deletion
      and not is_expired(each.item, expiry)
  })

  expect sizes.map(size => reading.next(size)) == cut(expected, sizes)
}

test "an expired entry is no part of a total or of its sources" {
  lists = expiring_lists()
  prepared = prepare(lists, by_letter)
  var reading = prepared.combine(:open, :open, has_expired(_, 9)), calls = 0
  piece = reading.next(10, (edit total, next) => {
    calls += 1
    sum(edit total, next)
  })

  expect show_combined(piece) == "b20@1.0 c303@0.2,2.0 f6@1.4"
  expect calls == 1
}

test "an expired entry can't fail a request, and stays out after one has failed" {
  lists = rows(["a1 b2 c3", "a-1/5 b20 c-1"])
  prepared = prepare(lists, by_letter)
  var reading = prepared.combine(:open, :open, has_expired(_, 5))
  expect reading.next(3, sum) fails Negative { value: -1 }
  expect show_combined(reading.next(2, sum)) == "a1@0.0 b22@0.1,1.1"
}

// What a piece of 20 gives if everything is kept, if the newest wins, and if keys are summed.
fn under_each_rule(
  start: Bound<Row>,
  end: Bound<Row>,
  expiry_test: (fn(Row) -> Bool)?,
) -> (Text, Text, Text) {
  lists = expiring_lists()
  prepared = prepare(lists, by_letter)
  var keeping = prepared.keep_all(start, end, expiry_test)
  var newest = prepared.keep_newest(start, end, is_marker, expiry_test)
  var combining = prepared.combine(start, end, expiry_test)
  (show(keeping.next(20)), show(newest.next(20)), show_combined(combining.next(20, sum)))
}

test "before anything has expired, each rule gives what it does with no test" {
  results = under_each_rule(:open, :open, has_expired(_, 4))
  expect results == under_each_rule(:open, :open, none)
  expect results.1 == "a1@0.0 b20@1.0 c300@2.0 e50@1.3 f6@1.4 g7@2.1"
}

fn has_always_expired(_row: Row) -> Bool { true }

test "a range in which everything has expired gives nothing" {
  expect under_each_rule(:included(key("d")), :excluded(key("f")), has_expired(_, 9))
    == ("", "", "")
  expect under_each_rule(:open, :open, has_always_expired) == ("", "", "")
}

fn ends_with(word: Str, ending: Str) -> Bool { word.ends_with(ending) }
fn by_initial(a: Str, b: Str) -> Bool { a[0] < b[0] }

test "items may borrow, and the test may go by some text" {
  files: List<Text> = ["ant\nbee\ncat\n", "bat\nowl\n"]
  lists = files.map(file => file.lines())
  prepared = prepare(lists, by_initial)
  var reading = prepared.keep_all(:open, :open, is_expired: ends_with(_, "at"))
  expect reading.next(9).map(each => each.item).join(" ") == "ant bee owl"
}
