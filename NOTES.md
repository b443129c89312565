# Notes

## Rules that must always hold
These are in a user's words. My comparison decides which keys come first and which are equal. As with any sort, it's up to me to make it a consistent order, and the rules take that for granted. The exception is rule 7, which says what I can still count on when a NaN spoils the order.

1. When everything is kept, I get exactly a stable sort of my lists joined end to end: nothing is lost or repeated, and equal keys stay in their order.
2. Each item that comes out tells me truly which list and position it came from.
3. When the newest wins, I get each key's newest entry and no other, and a deleted key never comes back. A deletion marker never hides an entry from a newer list, or an entry with another key.
4. When equal keys are combined, each key comes out once, and every entry is counted once, oldest first.
5. An unsorted list is never merged or prepared, and I'm told which it is and its first offending position. A sorted list is never refused or blamed.
6. Each entry that's passed, expired or not, costs one replay of the winner's path, and not a look at every list, even in pieces of one. Starting a read costs a search in each list and a copy of its tests' arguments, and no walk, even over expired entries. A value that I share in a `Frozen` is never copied.
7. A NaN that ties with two different keys is never merged, whether the float is my whole key or its last part. There are two exceptions.
   - Several NaNs can cover for each other, as in `NaN 3 NaN 1`. Among the entries that tie with them, a NaN has to come out first, and another between every two keys that differ.
   - A read that takes only some of the keys that a NaN ties with may miss it. That NaN has to be in the last part of a bound, or in the last part of a key whose list would be merged alone without a panic.
8. However I cut a read into pieces, I get the same results. With no expiry test, they're exactly the whole merge's results for the keys in my range, in the same order and with the same sources. With one, they differ only as rule 9 says.
9. No entry that my read's test takes for expired reaches me, alone, in a total or among its sources, and my combining function never sees one. A key gives no result if all its entries have expired or, when the newest wins, if its newest has. Rules 1 and 4 hold of the entries that haven't expired.
10. A piece has exactly as many results as I asked for, unless the range runs out. A request that fails leaves the read where it was.
11. A read only goes by the lists and the comparison that were checked, and no read disturbs another.
12. My program can prove, with no exception listed, that `keep_all`, `keep_newest` and `combine` don't panic, for the records that are checked from an importing program, and it never needs the longer search. The key is a whole number, a text, or a pair of either and a whole number, compared by `<`. With other records, keys, comparisons or combining functions, the proof may be refused even though nothing can panic. Reads aren't covered. These are the records, and README.md gives each exactly:
    - A key and a count. Together, their twelve proofs take no longer than at commit f0facb2.
    - A key, a count and an optional price.
    - A note, a count, a key, an optional price and a flag.
    - A list of tags, a float, a key, an optional label and a count.
    - A key and an optional value, with `keep_newest` only.
13. Replacing some of my files by their merge never changes the keys and values that I read later when the newest wins, at any time, if that merge takes neighbors in age, keeps the markers and has no expiry test.

## Other rules
- Asking for a negative number of results is the caller's bug, and panics.
- Each item is checked against its neighbors as it comes out, even with keys that can't go wrong. That's worth the tenth that it adds to a merge's time.
- If there's a NaN and a list is also unsorted, that list is reported, and there's no panic for the NaN.
- A bound is checked when its read starts, even if the range is empty.
- A panic for the comparison may come after some calls of the combining function.
- An `UnsortedInAdd` is passed on as it is through any further merges.
- A read's combining function may change from one request to the next. Each key is still built by just one.
