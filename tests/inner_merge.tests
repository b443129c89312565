// A combining function may make a merge of its own, whose unsorted list isn't one of the caller's.
import tournament { Combined, Unsorted, UnsortedInAdd, combine_merging, keep_all, prepare }
import ./helpers { less }
import ./index { Term, by_key, has_expired, three_lists }
import ./model { at }
import ./panics { key_changed, panic_of }

fn merge_pages(edit total: Term, next: Term) {
  total.pages = keep_all([total.pages, next.pages], (a, b) => a < b).map(page => page.item)
}

fn with_newer_pages(pages: [Int]) -> List<List<Term>> {
  [[Term { key: 1, pages: [1, 2] }], [Term { key: 1, pages }]]
}

const inner_message =
  "a merge in the combining function found its list 1 out of order at position 2"

fn message_of<R, E: Shown>(merge: fn() -> R fails E) -> Text? {
  _ = merge() catch e { return "{e}" }
  none
}

test "a good list isn't blamed for the pages that the combining function merges" {
  lists = with_newer_pages([3, 4, 0])
  expect message_of(() => combine_merging(lists, by_key, merge_pages)) == inner_message
  expect combine_merging(lists, by_key, merge_pages) fails UnsortedInAdd { list: 1, position: 2 }
}

test "nor is it in a read, which stays where it was" {
  lists = with_newer_pages([3, 4, 0])
  prepared = prepare(lists, by_key)
  var reading = prepared.combine(:open, :open)
  expect message_of(() => reading.next_merging(1, merge_pages)) == inner_message
  expect reading.next_merging(1, merge_pages) fails UnsortedInAdd { list: 1, position: 2 }
  expect reading.next(1, (edit _, _) => {}).map(each => each.item) == lists[0]
}

test "sorted pages are merged" {
  lists = with_newer_pages([0, 3, 4])
  expected: List<Combined<Term>> = [
    Combined { item: Term { key: 1, pages: [0, 1, 2, 3, 4] }, sources: [at(0, 0), at(1, 0)] },
  ]

  expect combine_merging(lists, by_key, merge_pages) == expected
  prepared = prepare(lists, by_key)
  var reading = prepared.combine(:open, :open)
  expect reading.next_merging(9, merge_pages) == expected
}

test "a list of the caller's that is unsorted is still blamed" {
  var lists = with_newer_pages([3, 4, 0])
  lists[1].insert(0, Term { key: 2, pages: [] })
  expect combine_merging(lists, by_key, merge_pages) fails Unsorted { list: 1, position: 1 }
  expect message_of(() => combine_merging(lists, by_key, merge_pages))
    == "list 1 is out of order at position 1"
}

test "unsorted pages only fail a read until they expire" {
  lists = three_lists()
  prepared = prepare(lists, by_key)
  var later = prepared.combine(:open, :open, has_expired(_, 5))
  expect later.next_merging(9, merge_pages)
    == [Combined { item: Term { key: 1, pages: [0, 1, 2, 5] }, sources: [at(0, 0), at(2, 0)] }]

  var earlier = prepared.combine(:open, :open, has_expired(_, 4))
  expect earlier.next_merging(9, merge_pages) fails UnsortedInAdd { list: 1, position: 2 }
}

fn read_pages(edit total: Term, next: Term) {
  both: List<List<Int>> = [total.pages, next.pages]
  prepared = prepare(both, less)
  var reading = prepared.keep_all(:open, :open)
  total.pages = reading.next(Int.max_value()).map(page => page.item)
}

test "a function that prepares and reads the pages is reported as one that merges them is" {
  expect combine_merging(three_lists(), by_key, read_pages) fails UnsortedInAdd {
    list: 1,
    position: 2,
  }
}

test "a changed key is caught, as with a function that makes no merge" {
  lists = three_lists()
  expect panic_of(() => _ = combine_merging(lists, by_key, (edit total, _) => total.key = 2))
    == key_changed
  expect panic_of(() => {
    prepared = prepare(lists, by_key)
    var reading = prepared.combine(:open, :open)
    _ = reading.next_merging(1, (edit total, _) => total.key = 2)
  }) == key_changed
}

data NoPages { key: Int }

fn merge_some_pages(edit total: Term, next: Term) {
  if next.pages.is_empty() { fail NoPages { key: next.key } }
  merge_pages(edit total, next)
}

test "the function's other failures are passed on as they are" {
  lists = with_newer_pages([])
  expect combine_merging(lists, by_key, merge_some_pages) fails NoPages { key: 1 }
  prepared = prepare(lists, by_key)
  var reading = prepared.combine(:open, :open)
  expect reading.next_merging(1, merge_some_pages) fails NoPages { key: 1 }
}

test "a merge that's two combining functions deep is reported in the same way" {
  books = with_newer_pages([3, 4, 0]).map(terms => [terms].list())
  expect combine_merging(
    books,
    (_, _) => false,
    (edit total, next) => {
      total = combine_merging([total, next], by_key, merge_pages).map(each => each.item)
    },
  ) fails UnsortedInAdd { list: 1, position: 2 }
}

test "the caller's lists are only blamed if one is unsorted, whatever their pages" (
  drawn: List<List<(Bool, List<Int>)>>,
  sorts_keys: Bool,
) {
  lists = drawn.map(terms => {
    ordered = if sorts_keys { terms.sorted_by(term => term.0) } else { terms }
    ordered.map(((is_second, pages)) => Term { key: Int(is_second), pages })
  })

  outer = message_of(() => keep_all(lists, by_key))
  _ = combine_merging(lists, by_key, merge_pages) catch e {
    expect (e is Unsorted(_)) == (outer is not none)
    if e is Unsorted(fault) { expect "{fault}" == outer }
    return
  }

  expect outer is none
}
