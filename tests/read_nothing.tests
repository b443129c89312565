import tournament { Bound, prepare }
import ./any_read { start_read }
import ./model { Merge }
import ./rows { Row, by_letter, is_marker, key, three_lists }

fn first_size(merge: Merge, lists: [List<Row>], start: Bound<Row>, end: Bound<Row>) -> Size {
  prepared = prepare(lists, by_letter)
  var reading = start_read(merge, prepared, start, end, is_deletion: is_marker)
  reading.next(1).size
}

test "a range that's empty, backward or beyond the last key gives nothing" {
  (start, end) = each<(Bound<Row>, Bound<Row>)>(
    (:included(key("c")), :excluded(key("c"))),
    (:included(key("f")), :included(key("b"))),
    (:included(key("h")), :open),
  )

  expect first_size(each(Merge.all), three_lists(), start, end) == 0
}

test "so does any read of no lists, or of only empty ones" (start: Bound<Row>, end: Bound<Row>) {
  expect first_size(each(Merge.all), List.filled(each(0..4), List<Row>()), start, end) == 0
}
