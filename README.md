# tournament
A Stet package that merges any number of sorted lists into one, and says which list and position each item came from. The lists' front items compete in a knockout bracket, and only the winner's path is replayed, so with k lists an item costs about log2(k) comparisons.

Add it to a project with `stet add PATH_TO_THIS_FOLDER local/tournament`.

```stet
import local/tournament

data Row { key: Text, value: Int? }  // A row with no value is a deletion marker.

fn main() {
  lists: List<List<Row>> = [  // The oldest list comes first.
    [Row { key: "a", value: 1 }, Row { key: "b", value: 2 }],
    [Row { key: "a", value: none }, Row { key: "b", value: 3 }],
  ]

  for row in tournament.keep_newest(lists, (x, y) => x.key < y.key, row => row.value is none) {
    Console.print("{row.item.key} is from list {row.source.list}, position {row.source.position}")
  }
}
```
That prints `b is from list 1, position 1`. demo/main.stet shows all three merges.

| Call | Equal keys are | Each result has |
|-|-|-|
| `keep_all(lists, before)` | all kept, in order of list and then of position | `item`, `source` |
| `combine(lists, before, add)` | folded into one item, oldest first, by a function such as `(edit total, next) => total.count += next.count` | `item`, `sources` |
| `keep_newest(lists, before, is_deletion)` | settled in favor of the newest entry. If that's a marker, the key is left out | `item`, `source` |

- `before(a, b)` says whether a's key comes strictly before b's, as for `sort_with`. Use `<` or `>`, and not `<=` or `>=`. Keys are equal if neither is before the other.
- **If a float key may be NaN,** give it a place in the order, as `a < b or (b.is_nan() and not a.is_nan())` does. With a plain `<` it ties with every key, and the merge panics if it can see that. It can't always: if all other keys are equal, the NaN passes for one of them.
- A later list is newer, and so is a later position in one list. Lists and positions count from 0.
- If a list isn't sorted, the call fails with `Unsorted { list, position }`, for the first such list and its first item that comes before the previous one.
- If `add` fails, `combine` fails with the same failure.
- **If you merge only some of your files,** the markers still have to hide entries in the older ones. Pass `_ => false` for `is_deletion`, which keeps the markers that win.
- The lists are only read, and the result holds copies of their items.

## Speed
bench/main.stet merges 500 lists of 10,000 items. On one machine, each merge took about 0.45 s with numbers as keys, and 1.1 s with text. Joining the lists and sorting them took 0.23 s and 1.55 s, so for plain numbers a sort is quicker. Besides the result, a merge keeps three numbers for each list.

## What's proved
- Each merge refuses exactly the unsorted inputs, and names the first such list and its first offending position.
- `keep_all` gives the same result as a stable sort of the lists joined end to end, sources included.
- `keep_newest` gives each key's newest entry unless that's a marker, in order and with its true source, and nothing else. So a marker never hides an entry from a newer list, and a deleted key never comes back.
- `combine` lists every entry once among its results' sources, grouped by key, with the groups in order and each group oldest first.
- Each merge ends.

The merges are generic, and the proofs are checked for particular uses. All of the above is proved for records that are compared by an Int key (proved.stet). The merges' own claims are also proved for the numbers and text that the demo and the benchmark use. They're about calls that don't panic.

**Only tested:** the value that `combine` builds with `add`, that `add`'s failure reaches the caller, and the number of comparisons. The tests also compare each merge with a plain model, on generated lists and on a million entries.

**Checked at run time,** with a panic: that `add` hasn't changed a key, that `before` doesn't put a list's first item before itself, as `<=` would, that no key ties with two keys that were found to differ, as a NaN would, and the bracket's own indexes. Nothing checks that `before` is a consistent order otherwise.
