// A combining function may make a merge of its own, whose unsorted list isn't one of the caller's.
import tournament { Combined, Unsorted, combine, keep_all, prepare }

data Term { key: Int, pages: List<Int> }

fn by_key(a: Term, b: Term) -> Bool { a.key < b.key }

fn merge_pages(edit total: Term, next: Term) {
  total.pages = keep_all([total.pages, next.pages], (a, b) => a < b).map(page => page.item)
}

fn with_newer_pages(pages: [Int]) -> List<List<Term>> {
  [[Term { key: 1, pages: [1, 2] }], [Term { key: 1, pages }]]
}

const inner_message =
  "a merge in the combining function found its list 1 out of order at position 2"

fn message_of<R, E: Shown>(merge: fn() -> R fails E) -> Text? {
  _ = merge() catch e { return "{e}" }
  none
}

test "a good list isn't blamed for the pages that the combining function merges" {
  lists = with_newer_pages([3, 4, 0])
  expect message_of(() => combine(lists, by_key, merge_pages)) == inner_message
}

test "nor is it in a read" {
  lists = with_newer_pages([3, 4, 0])
  prepared = prepare(lists, by_key)
  var reading = prepared.combine(:open, :open)
  expect message_of(() => reading.next(1, merge_pages)) == inner_message
}
