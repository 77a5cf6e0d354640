# Notes

## Open questions
- **Does the time to build a bitset count?** The spec doesn't say. Here it doesn't: each list keeps
  its bitset from when it's loaded, as an index would. In a trial, bitsets that were built for each
  query lost to the merge at every size ratio and density.
- **May an input repeat an id, or be out of order?** The spec only calls the inputs sorted. A
  repeated id counts once. A list that's out of order is refused, since it's probably damaged.
- **How large is a document id?** Here it's from 0 to 4,294,967,295.

## Rules that must always hold
1. Merge, galloping and bitset AND give me the same list, for every pair of inputs.
2. That list is sorted, has no duplicates, and has exactly the ids that are in both inputs.
3. If either input is empty, so is the result.
4. A galloping probe never reads past the end of either list.
5. The dispatch table has exactly one method for every size ratio from 1 upward, at every density.
6. For each size ratio and density that was timed, the table names the method that was fastest.
7. Intersecting into my own buffer never allocates or frees memory.
