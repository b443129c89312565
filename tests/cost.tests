// An item costs one replay of the winner's path, and not a look at every list.
import tasks
import tournament { combine, keep_all, keep_newest }
import ./model { Merge }

const list_size = 20

type Shape = interleaved | one_after_another | last_list_first | copies | all_equal

fn key_at(shape: Shape, count: Size, list: Size, position: Size) -> Int {
  match shape {
    :interleaved => position * count + list
    :one_after_another => list * list_size + position
    :last_list_first => (count - list) * list_size + position
    :copies => position
    :all_equal => 0
  }
}

fn counted_less(a: Int, b: Int, edit comparisons: Int) -> Bool {
  comparisons += 1
  a < b
}

fn comparisons_in(merge: Merge, lists: [List<Int>]) -> Int {
  var made = 0
  match merge {
    :keep_all => _ = keep_all(lists, (a, b) => counted_less(a, b, edit made))
    :keep_newest => _ = keep_newest(lists, (a, b) => counted_less(a, b, edit made), n => n % 3 == 0)
    :combine => _ = combine(lists, (a, b) => counted_less(a, b, edit made), (edit _, _) => {})
  }

  made
}

// Finding two keys that differ takes up to four comparisons for each item that's passed over. Then
// an item takes one if it's above the lower of those keys, and otherwise two.
fn nan_checks(shape: Shape, count: Size) -> Int {
  items = count * list_size
  match shape {
    :all_equal => 4 * items
    :last_list_first => 8 + 2 * items
    else => 8 + items + count
  }
}

// As it comes out, an item with a new key meets the previous one, both ways. One with the same key
// meets it once, the first with that key both ways, and the keys on either side.
fn neighbor_checks(shape: Shape, count: Size) -> Int {
  items = count * list_size
  match shape {
    :copies => 5 * items
    :all_equal => 3 * items
    else => 2 * items
  }
}

test "an item costs one comparison for each round of the bracket, and a few more" {
  merge = each(Merge.all)
  shape = each(Shape.all)
  (count, rounds) = each((1, 0), (2, 1), (5, 3), (256, 8), (300, 9))
  lists = List.filled_by(count, list => {
    List.filled_by(list_size, position => key_at(shape, count, list, position))
  })

  items = count * list_size
  input_checks = items + nan_checks(shape, count) + neighbor_checks(shape, count)
  first_matches = count - 1
  tie_checks = match merge {
    :keep_all => 0
    :keep_newest => items
    // To see that a key is unchanged takes one more, and another two if it has several entries.
    :combine => 3 * items
  }

  expect comparisons_in(merge, lists) <= input_checks + first_matches + items * rounds + tie_checks
}

// A look at every list needn't compare anything. Here it would be 400 million looks.
test "the work that isn't comparing doesn't grow with the number of lists either" {
  merge = each(Merge.all)
  count = 20_000
  keys = each(count, count / 2, 1)
  lists = List.filled_by(count, list => List<Int>.filled(1, list % keys))
  limits = tasks.Limits { cpu: :total(100ms) }
  expect tasks.isolated(limits, () => comparisons_in(merge, lists)) succeeds
}
