import tournament { Unsorted, keep_all }
import ./model { Entry, by_key }

test "the first unsorted list is reported, with its first offending position" {
  // The last list's fault is at an earlier position, and a merge would reach it sooner.
  lists: List<List<Int>> = [[1, 2], [], [5, 5, 7, 6, 3], [1, 0]]
  expect keep_all(lists, (a, b) => a < b) fails Unsorted { list: 2, position: 3 }
}

test "the message names the list and the position" {
  expect "{Unsorted { list: 2, position: 3 }}" == "list 2 is out of order at position 3"
}

test "exactly the unsorted inputs are refused" (lists: List<List<Entry>>) {
  keys = lists.map(list => list.map(entry => entry.key))
  _ = keep_all(lists, by_key) catch e {
    expect keys[..e.list].all(list => list.is_sorted())
    expect keys[e.list][..e.position].is_sorted() and not keys[e.list][..=e.position].is_sorted()
    return
  }

  expect keys.all(list => list.is_sorted())
}
