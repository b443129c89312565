// A read that's given an expiry test passes over the entries that have expired.
import tournament { Bound, prepare }
import ./model {
  Entry, Expiry, PieceSize, by_key, cut, each_sorted, is_expired, is_within, newest_entries,
  stable_sort, to_the_end,
}
import ./rows { Row, by_letter, has_expired, is_marker, rows, show }

fn expiring_lists() -> List<List<Row>> {
  rows(["a1/5 b2/5 c3 e5/9", "b20 c30/9 dx/5 e50/9 f6", "c300 g7/5"])
}

test "expired entries count toward positions, but not toward a piece" {
  lists = expiring_lists()
  prepared = prepare(lists, by_letter)
  var reading = prepared.keep_all(:open, :open, has_expired(_, 5))
  expect show(reading.next(3)) == "b20@1.0 c3@0.2 c30@1.1"
  expect show(reading.next(3)) == "c300@2.0 e5@0.3 e50@1.3"
  expect show(reading.next(3)) == "f6@1.4"
}

test "the pieces are the stable sort's results in the range that haven't expired" (
  drawn: List<List<Entry>>,
  start: Bound<Entry>,
  end: Bound<Entry>,
  expiry: Expiry,
  drawn_sizes: List<PieceSize>,
) {
  lists = each_sorted(drawn)
  sizes = to_the_end(drawn_sizes)
  prepared = prepare(lists, by_key)
  var reading = prepared.keep_all(start, end, is_expired(_, expiry))
  expected = stable_sort(lists).filter(each => {
    is_within(each.item, start, end) and not is_expired(each.item, expiry)
  })

  expect sizes.map(size => reading.next(size)) == cut(expected, sizes)
}

test "each read keeps its own test" {
  lists = expiring_lists()
  prepared = prepare(lists, by_letter)
  var now = 5
  var reading = prepared.keep_newest(:open, :open, is_marker, has_expired(_, now))
  expect show(reading.next(2)) == "b20@1.0 c300@2.0"

  now = 9
  var later = prepared.keep_newest(:open, :open, is_marker, has_expired(_, now))
  expect show(later.next(10)) == "b20@1.0 c300@2.0 f6@1.4"

  expect show(reading.next(2)) == "e50@1.3 f6@1.4"
  expect show(reading.next(2)) == ""
}

test "a replaced value or a deleted key doesn't come back when the newest entry expires" {
  newest = each("a2/5", "ax/5")
  lists = rows(each<List<Text>>(["a1 b2", newest], ["a1 {newest} b2"]).map(list => list[..]))
  prepared = prepare(lists, by_letter)
  var reading = prepared.keep_newest(:open, :open, is_marker, has_expired(_, 5))
  expect reading.next(1).map(each => each.item.key).join(" ") == "b"
}

fn is_deletion(entry: Entry) -> Bool { entry.is_deletion }

test "the pieces are the range's newest entries that aren't markers and haven't expired" (
  drawn: List<List<Entry>>,
  start: Bound<Entry>,
  end: Bound<Entry>,
  expiry: Expiry,
  drawn_sizes: List<PieceSize>,
) {
  lists = each_sorted(drawn)
  sizes = to_the_end(drawn_sizes)
  prepared = prepare(lists, by_key)
  var reading = prepared.keep_newest(start, end, is_deletion, is_expired(_, expiry))
  expected = newest_entries(lists).filter(each => {
    is_within(each.item, start, end)
      and not each.item.is_deletion
      and not is_expired(each.item, expiry)
  })

  expect sizes.map(size => reading.next(size)) == cut(expected, sizes)
}
