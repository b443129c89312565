# Notes

## Open questions about the spec
- **May a program whose combining function makes a merge have to call another name?** Here it calls `combine_merging` or `next_merging`, and with `combine` or `next` it gets a build error that says so. Stet can't give a call a failure only when the function that's passed has one. So to report the inner merge under the old names, every `next` would gain a failure, and every `combine` a failure or a field of `Unsorted`. Programs that make no such merge would then have to change, which the ticket forbids.

## Rules that must always hold
Where rules 1, 3 to 6 and 9 speak of order or of equal keys, those are whatever the comparison says. That it's a consistent order is the caller's duty, as for any sort, and there's no key function. Rule 8 is for a NaN, with which `<` isn't one. A read with an expiry test leaves out what rule 13 says, and rules 1, 5 and 9 hold of the rest.

1. When everything is kept, I get exactly a stable sort of my lists joined end to end: nothing is lost or repeated, and equal keys stay in their order.
2. Each item that comes out tells me truly which list and position it came from.
3. A deletion marker never hides an entry from a newer list, or an entry with another key.
4. When the newest wins, I get each key's newest entry and no other, and a deleted key never comes back.
5. When equal keys are combined, each key comes out once, and every entry is counted once, oldest first.
6. An unsorted input is never merged or prepared. I'm told its list and first offending position, and sorted inputs are never refused.
7. Each entry that's passed, expired or not, costs one replay of the winner's path, and not a look at every list, even in pieces of one. Starting a read costs a search in each list and a copy of its tests' arguments, and no walk, even over expired entries. A value that I share in a `Frozen` is never copied.
8. A NaN is never merged if the other keys that it ties with aren't all equal, whether the float is my whole key or its last part. One exception takes several NaNs: the first of those entries to come out is a NaN, and NaNs also separate every two that differ. The other is a read: a NaN in the last part of a bound, or of a key whose list would be merged alone without a panic, may go unseen if the read takes only some of the keys that it ties with.
9. However I cut a read into pieces, together they're exactly the whole merge's results for the keys in my range, in the same order and with the same sources.
10. A piece has exactly as many results as I asked for, unless the range runs out. A request that fails leaves the read where it was.
11. A read only goes by the lists and the comparison that were checked, and no read disturbs another.
12. My program can prove, with no exception listed, that `keep_all`, `keep_newest` and `combine` don't panic, if my key is a whole number, a text, or a pair of either and a whole number, compared by `<`. Other keys and comparisons aren't covered, and nor are reads.
13. No entry that my read's test takes for expired reaches me, alone, in a total or among its sources, and my combining function never sees one. A key whose entries have all expired gives no result. I get the same results however I cut the read into pieces.
14. Replacing some of my files by their merge never changes the keys and values that I read later when the newest wins, at any time, if that merge takes neighbors in age, keeps the markers and has no expiry test.
15. I'm only told that one of my lists is unsorted if it is.

## Other rules
- Lists and positions count from 0, and a read's positions count from the start of the whole list, expired entries included.
- The last list is the newest. A list may repeat a key, and the later position is newer. So a marker hides the equal entries before it in its own list, and not those after it.
- A deletion marker that wins doesn't come out.
- If several lists are unsorted, the lowest-numbered is reported. The offending position is that of the item which comes before the previous one.
- Preparing makes the checks that a merge makes before its first item, on every list in full, and copies no item. If all the lists are sorted, it also panics as a merge of any one of them alone would over the comparison.
- A range's start and end follow the comparison's order. A start after the end gives no results, and is no error.
- A read's expiry test is given when it starts, and holds for all its pieces. The whole merges take none.
- When the newest wins, an expired entry or marker still hides the older entries for its key, so the key gives no result.
- Hidden entries, expired entries and deleted keys don't count toward a piece's size. Only a read that keeps everything may split a key between pieces. Asking for a negative number of results is the caller's bug, and panics.
- Each item is checked against its neighbors as it comes out, even with keys that can't go wrong. That's worth the tenth that it adds to a merge's time. A read makes the same checks on the entries that it passes, expired or not, wherever its pieces are cut, so a panic may come after some pieces.
- A comparison that puts a list's first item or a bound before itself, as `<=` does, is the caller's bug, and panics. So does one that puts two neighbors in the merge each before the other.
- A key or a bound that's found to tie with two keys that differ, as a NaN does, panics. If a list is also unsorted, that's reported instead. If all other keys are equal, a NaN passes for that key, and a NaN marker hides it.
- A bound is checked when its read starts, even if the range is empty. A NaN there panics wherever preparing would have panicked for such a key in a list of its own.
- Every list is checked for order before the caller's combining function is first called. A panic for the comparison may come after some calls.
- The combining function's failure is passed on as it is, unless it's an `Unsorted`. That becomes an `UnsortedInAdd` with the same list and position, which is passed on as it is through any further merges.
- A read's combining function is given with each request. If it changes between pieces, each key is still built by just one.
- A read only calls the combining function for the keys of the piece that's asked for. After a failure, the next request calls it again for the keys that weren't handed out.
- A combining function that changes its item's key is the caller's bug, and panics, since the result could be out of order. A key that became NaN is only caught if a neighboring result then ties with it.
