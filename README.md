# tournament
This Stet package is for programs that keep their data in many sorted lists, and need to see it as one. Those might be the files of a key-value store, a log for each day, or the parts of an index. It merges any number of lists into one sorted list, and tells you which list and position each item came from.

You choose what happens to items with equal keys. You can keep them all, combine them, or keep only the newest, in which case a deletion marker hides the older ones. You can merge everything at once, or read a range of keys a piece at a time.

## A first merge
Make a project, and add the package to it.

```sh
stet new app tool empty
cd app
stet add PATH_TO_THIS_FOLDER local/tournament
```

Put this in src/main.stet, and run it with `stet run src/main.stet`.

```stet
import local/tournament

data Row { key: Text, value: Int? }  // A row with no value is a deletion marker.

fn main() {
  lists: List<List<Row>> = [  // The oldest list comes first.
    [Row { key: "a", value: 1 }, Row { key: "b", value: 2 }],
    [Row { key: "a", value: none }, Row { key: "b", value: 3 }],
  ]

  for row in tournament.keep_newest(lists, (x, y) => x.key < y.key, row => row.value is none) {
    Console.print("{row.item.key} is from list {row.source.list}, position {row.source.position}")
  }
}
```

The newer list deletes key a and replaces key b, so the program prints one line.

```text
b is from list 1, position 1
```

For a longer example, run `stet run demo/main.stet` in this folder. It shows all three merges, and reads of a range.

## The three merges
| Call | Equal keys are | Each result has |
|-|-|-|
| `keep_all(lists, before)` | all kept, in order of list and then of position | `item`, `source` |
| `combine(lists, before, add)` | folded into one item, oldest first, by a function such as `(edit total, next) => total.count += next.count` | `item`, `sources` |
| `keep_newest(lists, before, is_deletion)` | settled in favor of the newest entry. If that's a marker, the key is left out | `item`, `source` |

- `before(a, b)` says whether a's key comes strictly before b's, as for `sort_with`. Use `<` or `>`, and not `<=` or `>=`. Two keys are equal if neither is before the other.
- A later list is newer, and so is a later position in one list. Lists and positions count from 0.
- If a list isn't sorted, the call fails with `Unsorted { list, position }`. That names the first such list, and its first item that comes before the previous one.
- If `add` fails, `combine` fails with the same failure. `add` mustn't change the total's key, and the merge panics if it does.
- The lists are only read, and the result holds copies of their items. If the items borrow, as a `Str` does, `add` can't store a borrow from `next` in the total, so give such a field a type that owns its value.

Three uses need more care. Read on if [your key has a float in it](#float-keys-and-faulty-comparisons), if [you merge only some of your files](#merging-only-some-of-your-files), or if [your `add` makes a merge of its own](#a-combining-function-that-makes-a-merge).

## What you can rely on
**These rules are proved** for records with an `Int` key that's compared by `<`:
- Keeping everything gives a stable sort of the lists joined end to end.
- Keeping the newest gives each key's newest entry, unless that's a marker. So a marker never hides an entry from a newer list.
- Combining gives one item for each key, built from each of its entries once, oldest first.
- Each result's sources are true.
- Exactly the unsorted inputs are refused, with the first such list and its first offending position.
- However a read is cut into pieces, together they're the whole merge's results for its range. With an expiry test, they leave out what has expired.

Less is proved for other keys. **These are only tested:** what merges and reads cost, reads whose keys are text or floats or run downward, most of the checks for a NaN, and merging only some of your files. That your comparison is a consistent order is up to you. [The last section](#what-is-proved-and-tested-in-full) gives the whole account, with each proof's limits.

## Reading a range, a piece at a time
To get one key, or the next hundred from some key on, check the lists once with `prepare`. Then each read costs a search in each list, [a copy of its tests' arguments](#sharing-a-large-value-among-reads), and for each entry that it passes, what a merge would spend on it.

```stet
import local/tournament

data Row { key: Text, value: Int? }

fn by_key(a: Row, b: Row) -> Bool { a.key < b.key }
fn is_marker(row: Row) -> Bool { row.value is none }

fn print_pages(lists: [List<Row>], first_key: Str) {
  prepared = tournament.prepare(lists, by_key)  // Keep this for any number of reads.
  var rows = prepared.keep_newest(:included(Row { key: first_key, value: none }), :open, is_marker)
  loop {
    page = rows.next(100)
    Console.print(page.map(row => row.item.key).join(" "))
    if page.size < 100 { break }  // A short piece means the end.
  }
}
```

| Start a read with | Ask for a piece with |
|-|-|
| `prepared.keep_all(start, end)` | `next(count)` |
| `prepared.combine(start, end)` | `next(count, add)` |
| `prepared.keep_newest(start, end, is_deletion)` | `next(count)` |

- However a read is cut into pieces, together they're the whole merge's results for the keys in its range, unless it leaves out expired entries, as below. Positions count from the start of the whole list.
- `prepare` fails on an unsorted list as a merge would. It takes a few comparisons for each entry, and copies no item. It borrows the lists, so they can't change while it's in use, and a read borrows it.
- `before` and `is_deletion` are kept, so **they have to be named functions** and not closures. To give one more arguments, write `by_column(_, _, 2)`. `add` can be any closure, as for the whole merge.
- Each end is `:included(item)`, `:excluded(item)` or `:open`. Only the item's key counts, and it needn't be in any list. With falling keys the start is the larger, and a start after the end gives no results.
- A piece has exactly `count` results unless the range runs out, and later pieces are empty. `count` is any Int from 0 up, and `Int.max_value()` gives the rest. Hidden entries and deleted keys don't count, and only `keep_all` may split a key between pieces.
- `add` is only called for the keys of the piece that's asked for. If it fails, so does that request, and the read stays where it was. A smaller piece then gives the results ahead of the failing key, and calls `add` for them again.

## Leaving expired entries out of a read
Each of the three reads takes a last, optional argument, `is_expired`, and passes over the entries that it's true of. So the same prepared lists serve as the clock moves. The whole merges take no such test.

**Don't use an expiry test to merge only some of your files,** or deleted and replaced values can come back. See [Merging only some of your files](#merging-only-some-of-your-files).

```stet
import local/tournament

data Offer { key: Text, expires_at: Moment }

fn by_key(a: Offer, b: Offer) -> Bool { a.key < b.key }
fn has_expired(offer: Offer, now: Moment) -> Bool { offer.expires_at <= now }

fn print_first_offers(lists: [List<Offer>]) {
  prepared = tournament.prepare(lists, by_key)
  var offers = prepared.keep_all(:open, :open, is_expired: has_expired(_, Clock.now()))
  for offer in offers.next(100) { Console.print(offer.item.key) }
}
```

- The test is kept for all the read's pieces, so it's a named function. Its other arguments, such as the time here, are worked out once, when the read starts, and the read keeps a copy of them.
- An expired entry doesn't come out or count toward a piece's size, so a short piece still means the end. It does count toward positions.
- With `combine`, it's no part of a total or of its sources, and `add` never sees it. A key whose entries have all expired gives no result.
- **With `keep_newest`, a key whose newest entry has expired gives no result,** even if an older entry hasn't expired. That differs from stripping the lists first, which would bring back a value that was replaced, or a key whose marker has expired.
- The test adds no comparison to starting the read, but [that copy can be slow](#sharing-a-large-value-among-reads). Each expired entry that's passed costs as much as another, so one small piece can take long if many lie ahead of it.

## Sharing a large value among reads
Starting a read costs a search in each list, **and a copy of the arguments that you store with `is_expired` and with `is_deletion`.** For a time that's next to nothing, but a set of a million ids takes milliseconds to copy, for every read. The comparison's arguments are only copied once, by `prepare`.

Put a large value in a `Frozen`, once, and have the test take the `Frozen`. Every read then shares the value, and it's never copied.

```stet
import local/tournament

data Row { id: Int, is_marker: Bool }

fn by_id(a: Row, b: Row) -> Bool { a.id < b.id }
fn is_marker(row: Row) -> Bool { row.is_marker }
fn is_withdrawn(row: Row, withdrawn: Frozen<Set<Int>>) -> Bool { withdrawn.has(row.id) }

fn print_next_ids(lists: [List<Row>], starts: [Row], take ids: Set<Int>) {
  withdrawn = Frozen.of(ids)  // This moves the set, so keep `withdrawn` in its place.
  prepared = tournament.prepare(lists, by_id)
  for start in starts {
    var rows = prepared.keep_newest(:included(start), :open, is_marker, is_withdrawn(_, withdrawn))
    for row in rows.next(1) { Console.print("{row.item.id}") }
  }
}
```
The same goes for `is_deletion`. If the test's parameter is a plain `Set<Int>`, each read copies the set again, even out of a `Frozen`.

## Merging only some of your files
**A merge of only some files takes neighbors in age, keeps the markers, and has no expiry test.** The package can't know that you have other files, so it doesn't check this.

A marker or an expired entry still has to hide its key in the older files. If the merge drops it, the deleted or replaced value comes back. And the result has just one place in the order, so a file that was skipped could lose to entries that are older than it, or beat ones that are newer.

```stet
import local/tournament

data Row { key: Text, value: Int?, expires_at: Moment }

fn by_key(a: Row, b: Row) -> Bool { a.key < b.key }

// Replaces the files from `first` up to `end` by their merge.
fn merge_files(edit files: List<List<Row>>, first: Size, end: Size) {
  // With `_ => false` for `is_deletion`, the markers that win are kept.
  merged = tournament.keep_newest(files[first..end], by_key, _ => false)
  files.remove_range(first, end)
  files.insert(first, merged.map(row => row.item))
}
```
When the newest wins, a read then gives the same keys and values as before, at any time. Only their sources change.

## A combining function that makes a merge
If `add` makes a merge of its own, or prepares lists, call `combine_merging` in place of `combine`, and `next_merging` in place of `next`. They take the same arguments. An `Unsorted` from `add` then becomes `UnsortedInAdd { list, position }`, which says "a merge in the combining function found its list 1 out of order at position 2". Its other failures are passed on as they are.

`combine` and `next` don't build with an `add` that can fail with the package's `Unsorted`, so that failure is always about the lists that you passed. A generic function of yours that passes such an `add` on has to give it the type `fn(edit T, T) fails Unsorted | E`.

## Float keys and faulty comparisons
**If a float key may be NaN, give NaN a place in the order,** as `a < b or (b.is_nan() and not a.is_nan())` does. That goes for a float in a tuple too. A NaN is then a key like any other, and none of the limits for NaN below apply.

With a plain `<`, a NaN ties with every number, and a key such as (sensor, NaN) ties with every time for its sensor. The package panics if it sees that, but it can't always see it.

### What is checked
Each of these is a bug in the calling program, and panics:
- The comparison puts a list's first item or a bound before itself, as `<=` does.
- The comparison puts two neighbors in the merge each before the other.
- A key or a bound ties with both of two keys that were found to differ, as a NaN does.
- `add` changes a key.

`prepare` makes the checks that a merge makes before its first item. If the lists are sorted, it also panics wherever a merge of any one of them alone would panic over the comparison. A NaN bound panics wherever `prepare` would for such a key in a list of its own. A read checks the entries that it passes as a merge does, expired or not, so a panic may come after some pieces.

### What can go unseen
- **A NaN passes for another key if all the keys that it ties with are equal.** So it can replace that key's value, or as a marker hide it. With the lists `1.0` and `NaN`, the newest wins with just the NaN.
- **Several NaNs can cover for each other,** if one comes first and there's another between every two keys that differ. The list `NaN 3 NaN 1` passes for sorted.
- **A NaN that its own list doesn't give away can mislead a read.** That's a NaN in the last part of a key, as in (sensor, NaN), whose list has no two different times for that sensor, or has a NaN first and between every two that differ. It ties with any bound for its sensor, so a read may get too many or too few of that sensor's entries, without a word. The list `(0,0) (1,1) (1,NaN) (1,1) (1,NaN)`, read up to `(1,9)`, gives only its first two.
- A read that takes only some of a sensor's entries may miss a NaN that the whole merge would catch by the other lists. A bound such as (sensor, NaN) may go unseen too.
- An `add` that turns a key into NaN passes if that's still in order with the other results, as when it's the only one.
- Nothing checks that `before` is a consistent order in any other way, since that would take a look at every pair of items. A cycle, or a comparison with a tolerance, may panic on some lists and pass on others, where it can lose an entry.

## Speed
The lists' front items compete in a knockout bracket, and only the winner's path is replayed. So with k lists an item costs about log2(k) comparisons, and a few more to check the input and the comparison.

These times are all from one machine, for the 500 lists of 10,000 items in bench/main.stet. For plain numbers, joining the lists and sorting them is quicker than a merge.

| Job | Numbers as keys | Text as keys |
|-|-:|-:|
| Joining the lists and sorting them | 0.4 s | 2.3 s |
| `keep_all` or `keep_newest` | 0.5 s | 1.5 s |
| `combine` | 0.6 s | 1.6 s |
| `prepare` | 0.02 s | 0.15 s |
| Starting a read and taking 100 results | 0.1 ms | 0.3 ms |
| Reading everything in pieces of one | 0.5 s | 1.5 s |

Besides the result, a merge keeps three numbers for each list, and one for each entry that has the current key. A read keeps one more number for each list. One that combines also keeps a copy of its last item, and after a failure, the sources of the keys that it hasn't handed out.

## Working on the package
tournament.stet has the whole merges, and reads.stet has the reads. comparison.stet says which check on the comparison runs when. The claims are written in the terms of terms/, and proved.stet and proofs/ prove them for particular keys. NOTES.md has the rules that must always hold.

A change has to pass `stet prove --thorough` and `stet test --thorough --scripts`. After changing a merge or its proofs, also run `sh slow/importer.sh`, which makes every proof that's promised to an importer, and `sh slow/proof_time.sh`, which times twelve of them against an earlier commit. Each takes several minutes.

## What is proved and tested, in full
A proof is checked for particular items and functions, so each heading says which keys it covers. What's said of `add` is for one that uses no port and edits only its total. Where a rule is "checked on every call", what's proved is that the merge panics if the rule would be broken.

### Proved of whole merges with an Int key and `<`
Each merge refuses exactly the unsorted inputs, and names the first such list and its first offending position. It ends, and doesn't panic if `add` keeps the key and your own functions don't panic.

- `keep_all` gives the same result as a stable sort of the lists joined end to end, sources included.
- `keep_newest` gives each key's newest entry unless that's a marker, in order and with its true source, and nothing else. So a marker never hides an entry from a newer list, and a deleted key never comes back.
- `combine` lists every entry once among its results' sources, grouped by key, with the groups in order and each group oldest first. Each item is its key's oldest entry with every later one added, once each and in order, so there's no result if `add` fails. With an `add` that sums, each total is the exact sum of that key's entries.
- `combine_merging` fails with `Unsorted` exactly if one of your own lists is unsorted, whatever lists its `add` gives to `keep_all`.

Whatever `add` does to a key, the items that come back have their sources' keys and are in order. That's checked on every call.

### Proved of reads with an Int key and `<`
These hold for any bounds and any sizes of piece. `prepare` refuses exactly the unsorted inputs, and names the same list and position as a merge. Each piece is full until the range runs out, with or without an expiry test.

- With no expiry test, the pieces together equal the whole merge's results for the keys in the range, in order and sources included. For `combine` that's with any `add`, if neither the read nor the whole merge fails or panics.
- With any expiry test, `keep_all` and `keep_newest` give those same results, less the ones that have expired. So when the newest wins, expiry never brings back a replaced value or a deleted key.
- With any expiry test, `combine` gives one result, in order, for each key in the range that has an unexpired entry. Its sources are exactly the key's unexpired entries, oldest first, and its item is what `add` builds from those.
- A request in which `add` fails uses nothing up, so the same entries are still to come. `next_merging` never fails with an `Unsorted` from its `add`'s call of `keep_all`.

Preparing, starting a read and each request end, and don't panic unless your own functions do. For two kinds of request, not panicking is only tested: a combining read's, and one with a `count` above 2^56, such as `Int.max_value()`.

### Proved of whole merges with other keys
**With text,** as the demo and the benchmark call them, a merge that doesn't panic refuses exactly the unsorted inputs, and otherwise gives the right entries, in order and with true sources. The proof takes it as given that `<` on text is a consistent order.

**With one float and the comparison that sorts NaN last,** `keep_newest` keeps exactly the newest entries that aren't markers, `keep_all` gives the numbers in order and then the NaNs, and `combine` only combines entries with the same key. None of them panics, though for `combine` that's proved only with an `add` that does nothing. What's said of `keep_newest` also holds with `<` and no NaN.

**With one float and a plain `<`,** two rules are checked on every call. Lists that hold a NaN give no result if, joined end to end, they have two different numbers side by side, or start with a number and have a different one anywhere. And the keys from `combine` strictly rise, even if `add` makes one NaN.

**With any comparison of Ints, however inconsistent,** a result that comes back has true sources, and `keep_all` and `combine` lose and repeat no entry. Each item from `combine` is what `add` builds from the sources that it lists, though those aren't proved to have one key or to be oldest first. Two rules are checked on every call: each item from `combine` is strictly after the previous one, and the comparison puts no list's first item before itself. Nothing else is proved about order, or about which entries a marker hides.

### Only tested
The tests compare each merge and each kind of read with a plain model, on generated lists and on a million entries. They're also all that shows the following.

- **Other keys.** A read's pieces add up to the whole merge's results if the keys are text or fall. Nothing is proved of reads with float keys.
- **Merging some files.** Replacing some files by their merge, as shown above, changes no key or value that's read when the newest wins.
- **Calls of `add`.** The failure that reaches the caller is `add`'s own, and every list is checked before `add` is first called. A read calls it only for the piece that's asked for, and never with an expired entry. A combining read doesn't panic without cause.
- **Merges in `add`.** `combine_merging` and `next_merging` give what `combine` and `next` would, with the inner list and position if `add`'s merge fails. `combine` and `next` don't build with an `add` that can fail with `Unsorted`.
- **Faulty keys.** A NaN in a key's last part is caught if the keys that it ties with aren't all equal. `prepare` panics wherever a merge of one of the lists would. A read catches a NaN bound or an expired NaN, and it catches a bad comparison or a changed key wherever its pieces are cut.
- **Faulty comparisons.** Whatever the comparison, a result from `keep_all` has no item before the previous one, and `keep_newest` only loses an entry to a newer one that ties with it.
- **Comparisons and time.** The tests count each merge's comparisons on five shapes of input, those of preparing, and a read's on 500 lists of 10,000 and in pieces of one. They limit all the work of a merge or a read on 20,000 lists, even with failing requests. An expiry test adds no comparison to starting a read, and passing an expired entry costs no more than passing another.
- **Memory.** Preparing copies no item, and no read copies a value that its functions share in a `Frozen`.

Any index of the bracket's own that your build doesn't prove is checked at run time, with a panic.

### Proving that your own merge doesn't panic
Put `claim never panics` on the function that calls the merge, and run `stet prove --thorough`. The proof is made afresh for your record, so it can depend even on fields that the merge never looks at.

It's promised for the records below, which slow/importer.sh checks from an importing program that makes one merge. Each is tried with `key` as an `Int`, a `Text`, an `(Int, Int)` and a `(Text, Int)`, compared by `<`. None needs an exception listed, or the prover's longer search.

| The record's fields, in order | The comparison is | Merges |
|-|-|-|
| `key, count: Int` | a closure | all three |
| `key, count: Int, price: Int?` | a closure | all three |
| `note: Text, count: Int, key, price: Int?, flag: Bool` | a named function | all three |
| `tags: List<Text>, weight: F64, key, label: Text?, count: Int` | a closure | all three |
| `key, value: Int?` | a closure | `keep_newest` |

For `combine`, `add` sums the counts by `+%`. For `keep_newest`, a marker has a count of 0, or in the last row, no value.

**With another record, key, comparison or `add`, the proof may be refused even though nothing can panic.** Reads aren't covered, and nor is `combine_merging`.
