# Reviews

## 2027-01-07, of 5ae6087
**No bug found.**

### What was tried
All of it was done from programs that import the package.
- The three merges and the three reads against a plain model, on 400,000 random inputs: up to 300 lists, empty lists, many ties, odd text, rising, falling and case-blind keys, each kind of bound, expiry at any time or none, pieces from 0 to the largest Int, reads that take turns, copied reads, and an `add` that fails at any call. All agreed, and `add` never saw an expired entry.
- 5 million entries that have all expired or all have one key, a million lists, and items of 1 MB. Each read took under a second in pieces of one.
- Reads with no expiry test, beside the commit before expiry. Under each rule, with numbers and with text, the times were within 3%.
- 60,000 reads of lists with one or two NaNs in a key's last part, and a few merges with a NaN in its first part or a tolerance, which all panicked.
- README.md's examples, borrowed items, the smallest and largest Int as bounds, several unsorted lists, four tasks reading the same prepared lists, an importer's release, and slow/importer.sh.

### For the owner to decide
README.md or NOTES.md names each of these, so none counts as a bug, but each could hurt a user. A pair is a key of (sensor, time), compared with a plain `<`.

1. **A NaN can make a read lose good entries without a word.** Of the list `(0,0) (1,1) (1,NaN) (1,2) (1,3)`, a read up to `(1,3)` excluded gives `(0,0) (1,1)`. It loses `(1,2)`, where the whole merge panics. With two NaNs that happens even if the range holds all the sensor's times, which a reader of rule 8 may not expect: `(0,0) (1,1) (1,NaN) (1,2) (1,NaN)`, up to `(1,9)` excluded, gives the same two.
2. **A NaN can make a whole merge lose an entry, or accept an unsorted list.** When the newest wins, `(0,0) (1,5)` and a newer marker for `(1,NaN)` give only `(0,0)`. Keeping everything, the floats `NaN 3 NaN 1` come back in that order, with no failure or panic.
3. **When the newest wins, an expired entry hides an older one that's still good.** At time 5, `a1` and a newer `a2/5` give nothing. People who strip their lists today get `a1`, so their answers change when they move to an expiry test. This is the open question in NOTES.md.
4. **An expiry test that goes by a large value makes each read slow to start,** though the ticket and README.md say that starting costs no more. On 500 lists of 10,000, a thousand reads of one result took 0.03 s with a time as the test's argument, and 7.3 s with a Set of a million Ints. README.md does say that the read keeps a copy, and the compiler warned of it. With the Set in a `Frozen`, they took 0.04 s.
5. **An importer can't prove a plain `never panics` for `keep_all`,** though rule 12 promises that for all three merges. It's refused even with Int keys and `--thorough`. `never panics except [prelude.Slice.sum]` was proved.

## 2027-01-07, second review, of 734c6ed
**One bug: a promised proof is refused.** No merge or read gave a wrong answer with a consistent comparison.

### Bug: with a tuple as its key, an importer can't prove that a merge doesn't panic
**Input.** In a new project, add the package, and run `stet prove --thorough` on this:

```stet
import local/tournament

data Row { key: (Int, Int), count: Int }

pub fn merged(lists: [List<Row>]) -> Int {
  claim never panics

  tournament.combine(lists, (a, b) => a.key < b.key, (edit sum, next) => sum.count +%= next.count).size
}

fn main() {}
```

**The right answer** is that the claim is proved. The order is consistent, and `add` keeps the key and can't panic. Rule 12 in NOTES.md promises the proof, and README.md says to write just this for "your own items". Neither names a limit on the keys.

**What happened.** It's refused after about 2 minutes, with exit code 3, and again with `--fresh`. The error is inside the package: "proofs/bracket.stet:167: not proved: no proof was found". These are refused too:

| Key | Merge | What isn't proved |
|-|-|-|
| `(Text, Int)`, as a tuple or two fields | `combine`, even with an `add` that does nothing | the panic at tournament.stet:215 |
| `(Text, Int)` | `keep_all`, with README.md's `except [prelude.Slice.sum]` | the index at bracket.stet:200 |
| text, compared by `lower_ascii()` | `combine`, with an `add` that copies a Bool field. With the sum above it's proved, in 4 minutes | the panic at tournament.stet:215 |

slow/importer.sh still passes. So did `keep_newest` with eight kinds of key, tuples included, `keep_all` with `(Int, Int)`, and `combine` with text, bytes, a Moment, or a float with NaN last.

### What else was tried
All of it was done from programs that import the package.
- The three merges and the three reads, with expiry and a failing `add`, on 60,000 inputs built from a known answer. They had 19 types of item, such as optionals that are none, an empty record, variants, arrays, Maps, `Frozen`, `Str`, i128, Decimal and Moment. All were right in the plain, `--dev`, JavaScript and Wasm builds, and valgrind found nothing.
- Reads that outlive their bounds and their test's arguments, which were right, and changing the lists during a read, which doesn't compile.
- On 500 lists of 10,000: a combining read in one piece, one that fails at the last key and goes on in pieces of one, and pieces of one with a large table stored in the comparison or the test. Also totals of 500,000 parts, and expired items of 4 MB. Each took under a second.
- 30,000 merges with one NaN in a key's middle part. It was caught whenever the keys that it ties with differed.

### For the owner to decide
These add to the five above. Each follows from what README.md or NOTES.md says, so none counts as a bug.

6. **Merging only some files with an expiry test brings back a deleted key or a replaced value.** The files are `a1`, `ax/5` and `b3`, and a read of all three at time 5 gives `b3`. Now read just the newer two at time 5, keeping the markers as README.md advises, and put the result in their place. The expired marker is gone, so the same read gives `a1 b3`. That happens with `a2/5` too. README.md gives both rules, but doesn't warn against using them together.
7. **A comparison with a tolerance can lose an entry without a word.** With `a + 1 < b` and the lists `3` and `2 3 4`, the newest wins with only `4`, though 2 and 4 differ. Of 11,722 small random merges that didn't fail or panic, 136 lost an entry like that.
8. **An `Unsorted` from a merge inside `add` blames a good list.** Combine `(1, [1, 2])` and `(1, [3, 4, 0])` by merging their second parts. The failure is "list 1 is out of order at position 2", though list 1 has one item. The compiler objected to a `catch` on that call itself, but not to one in a caller.
9. **A large argument to `is_deletion` slows each start,** as in 4, and README.md mentions the copy only for the expiry test. A thousand reads of one result took 2.7 s with a Set of a million, and 0.06 s with no argument.
10. **An importer can't prove `never panics` for even the simplest read:** `prepare`, `keep_all` with an expiry test, and one `next(100)`, with Int keys. Rule 12 promises it only for whole merges.
