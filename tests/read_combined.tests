import tournament { Bound, Combined, CombineRead, prepare }
import ./model {
  Entry, Expiry, Key, PieceSize, by_key, each_sorted, is_expired, is_within, mix, mixed_entries,
}
import ./rows { Negative, Row, by_letter, key, rows, show_combined, sum, three_lists }

test "a read of one key combines all of its entries" {
  lists = three_lists()
  prepared = prepare(lists, by_letter)
  var reading = prepared.combine(:included(key("c")), :included(key("c")))
  expect show_combined(reading.next(1, sum)) == "c364@0.2,1.1,1.2,2.0"
}

test "a request that fails leaves the read where it was" {
  lists = rows(["a1 b2 c3", "a10 b20 c-1", "b200 d4"])
  prepared = prepare(lists, by_letter)
  var reading = prepared.combine(:open, :open)
  expect show_combined(reading.next(1, sum)) == "a11@0.0,1.0"
  expect reading.next(3, sum) fails Negative { value: -1 }
  expect show_combined(reading.next(1, sum)) == "b222@0.1,1.1,2.0"
  expect reading.next(1, sum) fails Negative { value: -1 }

  var rest = prepared.combine(:excluded(key("c")), :open)
  expect show_combined(rest.next(9, (edit _, _) => panic("the sum was called"))) == "d4@2.1"
}

data NotSummed {}

fn sum_except_c(edit total: Row, next: Row) {
  if next.key == "c" { fail NotSummed {} }
  sum(edit total, next)
}

fn keep_larger(edit total: Row, next: Row) {
  if next.value is some(value) { total.value = max(value, total.value else value) }
}

test "each key is built by the function of the request that hands it out" {
  lists = rows(["a1 b2 c3", "a10 b20 c30"])
  prepared = prepare(lists, by_letter)
  var reading = prepared.combine(:open, :open)
  expect show_combined(reading.next(1, sum)) == "a11@0.0,1.0"
  expect reading.next(2, sum_except_c) fails NotSummed {}
  expect show_combined(reading.next(2, keep_larger)) == "b20@0.1,1.1 c30@0.2,1.2"
}

data Word { text: Str, times: Int = 1 }

fn by_text(a: Word, b: Word) -> Bool { a.text < b.text }

test "items may borrow, and a piece stays valid after the next" {
  files: List<Text> = ["ant bee", "bee cat"]
  lists = files.map(file => file.words().map(text => Word { text }))
  prepared = prepare(lists, by_text)
  var reading = prepared.combine(:open, :open)
  first = reading.next(2, (edit total, next) => total.times += next.times)
  second = reading.next(2, (edit total, next) => total.times += next.times)
  expect (first + second).map(each => "{each.item.text}={each.item.times}").join(" ")
    == "ant=1 bee=2 cat=1"
}

data Refused { key: Key }

// A request for a piece, and a key that its `add` fails on.
data Request { size: PieceSize, refused: Key? }

test "the pieces are the range's combined keys, whichever requests fail" (
  drawn: List<List<Entry>>,
  start: Bound<Entry>,
  end: Bound<Entry>,
  requests: List<Request>,
) {
  lists = each_sorted(drawn)
  prepared = prepare(lists, by_key)
  reading = prepared.combine(start, end)
  expected = mixed_entries(lists).filter(each => is_within(each.item, start, end))
  expect_pieces(reading, requests, expected)
}

test "with an expiry test, they're built from the live entries, and `add` sees no others" (
  drawn: List<List<Entry>>,
  start: Bound<Entry>,
  end: Bound<Entry>,
  expiry: Expiry,
  requests: List<Request>,
) {
  lists = each_sorted(drawn)
  prepared = prepare(lists, by_key)
  reading = prepared.combine(start, end, is_expired(_, expiry))
  expected = mixed_entries(lists, expiry).filter(each => is_within(each.item, start, end))
  expect_pieces(reading, requests, expected)
}

// Makes the requests, and then reads the rest. `left` is what should come out.
fn expect_pieces(
  take reading: CombineRead<Entry>,
  requests: [Request],
  take left: List<Combined<Entry>>,
) {
  for request in requests {
    expected = copy left.first_items(request.size)

    // `add` gets each of this piece's entries but a key's oldest, in order, and no others.
    due = expected.flat_map(each => List.filled(each.sources.size - 1, each.item.key))
    var added = List<Key>()
    piece = reading.next(request.size, (edit total, next) => {
      if next.key == request.refused { fail Refused { key: next.key } }
      added.push(next.key)
      total.value = mix(total.value, next.value)
    }) catch e {
      expect due.has(e.key) and added == due.filter(each => each < e.key)
      continue
    }

    expect piece == expected and added == due
    left.remove_range(0, piece.size)
  }

  rest = reading.next(Int.max_value(), (edit total, next) => {
    total.value = mix(total.value, next.value)
  })

  expect rest == left
  expect reading.next(1, (edit _, _) => {}).is_empty()
}
