// Only the package's `Unsorted` keeps a combining function from being passed to `combine`.
import tournament { combine }
import ./index { Term, by_key, three_lists }

data Unsorted { pages: List<Int> }

fn append_sorted_pages(edit total: Term, next: Term) {
  if not next.pages.is_sorted() { fail Unsorted { pages: next.pages } }
  total.pages.extend(next.pages)
}

test "a failure of the caller's own that has the same name is passed on as it is" {
  expect combine(three_lists(), by_key, append_sorted_pages) fails Unsorted(own)
    and own.pages == [3, 4, 0]
}
