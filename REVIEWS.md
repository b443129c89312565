# Reviews

## 2027-01-07, of 5ae6087
**No bug found.**

### What was tried
All of it was done from programs that import the package.
- The three merges and the three reads against a plain model, on 400,000 random inputs: up to 300 lists, empty lists, many ties, odd text, rising, falling and case-blind keys, each kind of bound, expiry at any time or none, pieces from 0 to the largest Int, reads that take turns, copied reads, and an `add` that fails at any call. All agreed, and `add` never saw an expired entry.
- 5 million entries that have all expired or all have one key, a million lists, and items of 1 MB. Each read took under a second in pieces of one.
- Reads with no expiry test, beside the commit before expiry. Under each rule, with numbers and with text, the times were within 3%.
- 60,000 reads of lists with one or two NaNs in a key's last part, and a few merges with a NaN in its first part or a tolerance, which all panicked.
- README.md's examples, borrowed items, the smallest and largest Int as bounds, several unsorted lists, four tasks reading the same prepared lists, an importer's release, and slow/importer.sh.

### For the owner to decide
README.md or NOTES.md names each of these, so none counts as a bug, but each could hurt a user. A pair is a key of (sensor, time), compared with a plain `<`.

1. **A NaN can make a read lose good entries without a word.** Of the list `(0,0) (1,1) (1,NaN) (1,2) (1,3)`, a read up to `(1,3)` excluded gives `(0,0) (1,1)`. It loses `(1,2)`, where the whole merge panics. With two NaNs that happens even if the range holds all the sensor's times, which a reader of rule 8 may not expect: `(0,0) (1,1) (1,NaN) (1,2) (1,NaN)`, up to `(1,9)` excluded, gives the same two.
2. **A NaN can make a whole merge lose an entry, or accept an unsorted list.** When the newest wins, `(0,0) (1,5)` and a newer marker for `(1,NaN)` give only `(0,0)`. Keeping everything, the floats `NaN 3 NaN 1` come back in that order, with no failure or panic.
3. **When the newest wins, an expired entry hides an older one that's still good.** At time 5, `a1` and a newer `a2/5` give nothing. People who strip their lists today get `a1`, so their answers change when they move to an expiry test. This is the open question in NOTES.md.
4. **An expiry test that goes by a large value makes each read slow to start,** though the ticket and README.md say that starting costs no more. On 500 lists of 10,000, a thousand reads of one result took 0.03 s with a time as the test's argument, and 7.3 s with a Set of a million Ints. README.md does say that the read keeps a copy, and the compiler warned of it. With the Set in a `Frozen`, they took 0.04 s.
5. **An importer can't prove a plain `never panics` for `keep_all`,** though rule 12 promises that for all three merges. It's refused even with Int keys and `--thorough`. `never panics except [prelude.Slice.sum]` was proved.
