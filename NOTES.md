# Notes

## Open questions about the spec
- **Which list is the newest?** The spec doesn't say. Here it's the last one, so that age follows the order of "the lists joined end to end".
- **May one list hold a key twice?** Here it may, and the later position counts as newer. So a marker hides the equal entries before it in its own list, and not those after it.
- **Does a winning deletion marker come out?** Here it doesn't. A caller who merges only some of the files, and needs the markers to go on hiding older ones, says that nothing is a marker.
- **What if the comparison isn't a consistent order, as `<` isn't with a NaN?** The spec takes it for granted. Here a NaN that's found is the caller's bug, and panics. But a merge knows keys only through the comparison, so it can't find every one. If all other keys are equal, `<` answers for a NaN just as it does for that key, and a NaN marker hides it. Finding that would take a key function in place of the spec's comparison. So would finding rule 8's exception, short of comparing every pair: in `[[NaN, 1], [NaN marker, 2]]`, the 1 is lost.
- **Is catching a bad comparison worth its cost?** Here each item is checked against its neighbors as it comes out, which adds about a tenth to a merge's time, even with keys that can't go wrong. Without ties.stet, a NaN in a key such as (sensor, time) would lose entries without a word.
- **Should `add`'s failure be told apart from the merge's?** Here it's passed on as it is, so an `Unsorted` from a merge inside `add` looks like one about the outer lists. Wrapping it would change every caller that catches it.

## Rules that must always hold
Where rules 1 and 3 to 6 speak of order or of equal keys, those are whatever the comparison says, and it has to be a consistent order, as for any sort. Rule 8 is for a NaN, with which `<` isn't one.

1. When everything is kept, I get exactly a stable sort of my lists joined end to end: nothing is lost or repeated, and equal keys stay in their order.
2. Each item that comes out tells me truly which list and position it came from.
3. A deletion marker never hides an entry from a newer list, or an entry with another key.
4. When the newest wins, I get each key's newest entry and no other, and a deleted key never comes back.
5. When equal keys are combined, each key comes out once, and every entry is counted once, oldest first.
6. An unsorted input is never merged. I'm told its list and first offending position, and sorted inputs are never refused.
7. Each item costs one replay of the winner's path, and not a look at every list.
8. A NaN is never merged if the other keys that it ties with aren't all equal, whether the float is my whole key or its last part. The one exception takes several NaNs: the first of those entries to come out is a NaN, and NaNs also separate every two that differ.

## Other rules
- Lists and positions count from 0.
- If several lists are unsorted, the lowest-numbered is reported. The offending position is that of the item which comes before the previous one.
- A comparison that puts a list's first item before itself, as `<=` does, is the caller's bug, and panics. So does one that puts two neighbors in the merge each before the other.
- A key that's found to tie with two keys that differ, as a NaN does, panics. If a list is also unsorted, that's reported instead.
- Every list is checked for order before the caller's combining function is first called. A panic for the comparison may come after some calls.
- A combining function that changes its item's key is the caller's bug, and panics, since the result could be out of order. A key that became NaN is only caught if a neighboring result then ties with it.
