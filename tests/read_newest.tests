import tournament { Bound, prepare }
import ./helpers { nothing_is_a_marker }
import ./model {
  Entry, PieceSize, by_key, cut, each_sorted, is_deletion, is_within, newest_entries, to_the_end,
}
import ./rows { by_letter, is_marker, key, show, three_lists }

test "deleted keys don't count toward a piece, and another read doesn't disturb it" {
  lists = three_lists()
  prepared = prepare(lists, by_letter)
  var reading = prepared.keep_newest(:open, :open, is_marker)
  expect show(reading.next(2)) == "a1@0.0 c300@2.0"

  var other = prepared.keep_newest(:excluded(key("a")), :included(key("d")), nothing_is_a_marker)
  expect show(other.next(Int.max_value())) == "bx@1.0 c300@2.0 dx@2.1"

  expect show(reading.next(2)) == "f6@1.3 g7@2.3"
  expect show(reading.next(2)) == ""
}

test "a read of one deleted key gives nothing" {
  lists = three_lists()
  prepared = prepare(lists, by_letter)
  var reading = prepared.keep_newest(:included(key("e")), :included(key("e")), is_marker)
  expect reading.next(1).is_empty()
}

test "the pieces are the range's newest entries that aren't markers" (
  drawn: List<List<Entry>>,
  start: Bound<Entry>,
  end: Bound<Entry>,
  drawn_sizes: List<PieceSize>,
) {
  lists = each_sorted(drawn)
  sizes = to_the_end(drawn_sizes)
  prepared = prepare(lists, by_key)
  var reading = prepared.keep_newest(start, end, is_deletion)
  expected = newest_entries(lists).filter(each => {
    is_within(each.item, start, end) and not each.item.is_deletion
  })

  expect sizes.map(size => reading.next(size)) == cut(expected, sizes)
}
