// The caller's bugs that would spoil a result without a word, and so panic.
import runtime
import sim
import tasks
import tournament { combine, keep_all, keep_newest }
import ./model { Merge }

const not_strict = "the comparison puts an item before itself: use < or >, and not <= or >="
const key_changed = "the function that combines equal keys changed the key"

// The message that the work panics with, or none if it doesn't.
fn panic_of<E: Copy>(work: concurrent fn() fails E) -> Text? {
  sim.allow_panics(1)
  tasks.isolated(work) catch tasks.StopReport(_) { return runtime.last_stop()?.message }
  none
}

fn run<T: Copy>(merge: Merge, lists: [List<T>], before: fn(T, T) -> Bool) {
  match merge {
    :keep_all => _ = keep_all(lists, before)
    :keep_newest => _ = keep_newest(lists, before, _ => false)
    :combine => _ = combine(lists, before, (edit _, _) => {})
  }
}

test "a comparison that isn't strict is caught" {
  merge = each(Merge.all)
  expect panic_of(() => run<Int>(merge, [[], [1], [1]], (a, b) => a <= b)) == not_strict
}

test "it's caught whichever list has the only items, and however many there are" {
  merge = each(Merge.all)
  count = each(1..=4)
  filled = each(0..count)
  items = each<List<Int>>([1], [1, 1], [1, 2, 3])
  lists = List.filled_by(count, list => if list == filled { copy items } else { List<Int>() })
  expect panic_of(() => run(merge, lists, (a, b) => a <= b)) == not_strict
}

test "a function that changes the key, either way, is caught" {
  step = each(-1, 1)
  expect panic_of(() => {
    _ = combine<Int>([[1], [1]], (a, b) => a < b, (edit key, _) => key += step)
  }) == key_changed
}

data Row { key: Int, is_trigger: Bool = false }

test "it's caught for any key, however many entries that has, and at whichever one it changes" {
  step = each(-1, 1)
  key = each(10, 20, 30)
  count = each(2, 3, 4, 300)
  trigger = each(1, count / 2, count - 1)
  lists = List.filled_by(count, list => {
    [10, 20, 30].map(each => Row { key: each, is_trigger: each == key and list == trigger })
  })

  expect panic_of(() => {
    _ = combine(
      lists,
      (a, b) => a.key < b.key,
      (edit total, next) => {
        if next.is_trigger { total.key += step }
      },
    )
  }) == key_changed
}
