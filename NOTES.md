# Notes

## Open questions
- **Does the time to build a bitset count?** The spec doesn't say. Here it doesn't: each list keeps
  its bitset from when it's loaded, as an index would. Nor does the time to unpack a list's ids,
  which the merge and galloping need. The `query` command loads its lists as bitsets, so it does
  that unpacking each time that it uses one of those two. So the table fits `intersect_into`, and
  not the command: in 16 trial pairs `query --method bitset` was always quickest, and the table's
  choice took up to a fifth longer. Tuning could time the unpacking too, but then the table would
  no longer fit a caller who keeps both forms.
- **Should `tune-on` vary the pairs that it's given?** It repeats them as they are, so with few
  pairs in a group the processor learns the merge's branches. With one pair at a ratio of 2,000 the
  merge took 12 us and beat galloping's 23. With 64 such pairs it took 30 us, and lost to 26. It
  could make up more short lists like yours, but then the times wouldn't be those of your data.
- **Should `--out` take a pipe?** It refuses one, since a pipe can't be replaced whole, and
  `/dev/stdout` gets the report after the table. It could write to them, and put the report on
  standard error.
- **May an input repeat an id, or be out of order?** The spec only calls the inputs sorted. A
  repeated id counts once. A list that's out of order is refused, since it's probably damaged.
- **How large is a document id?** Here it's from 0 to 4,294,967,295.

## Rules that must always hold
1. Merge, galloping and bitset AND give me the same list, for every pair of inputs.
2. That list is sorted, has no duplicates, and has exactly the ids that are in both inputs.
3. If either input is empty, so is the result.
4. A galloping probe never reads past the end of either list.
5. The dispatch table has exactly one method for every size ratio from 1 upward, at every density.
6. For each size ratio and density that was timed, the table names the method that was fastest.
7. Intersecting into my own buffer never allocates or frees memory.

## Other rules
- If two lists have the same size, the sparser one gives the pair's density.
- Pairs are timed together if their ratios and their spacings round down to the same powers of two.
  So the report's line for 1/8 and 64 stands for spacings 8 to 15 and ratios 64 to 127.
- A time is the mean for one pair, in the median round. The lists are used again and again, so those
  that fit in the processor's cache are timed from there.
- The lowest time wins, however narrowly, so two runs may differ where methods are close. An exact
  tie goes to the merge, and then to galloping.
- A ratio or a spacing that wasn't timed gets the method of the nearest one below it that was. The
  lowest that was timed also stands for all those down to 1.
- A pair with an empty list has no ratio. Tuning checks it and doesn't time it, and a query with a
  table uses the merge. If every pair is like that, `tune-on` writes no table.
- Generated ids are spread evenly at random, and about a quarter of a short list is drawn from the
  long one. To tune for ids that cluster, use `tune-on`.
- `tune` refuses a `--size` and `--max-spacing` whose product is above two thirds of 2^32.
- The table is replaced whole or not at all, and `--out` can't be one of the lists. If it can't be
  written, that's usually only found after the timing, and no report is printed.
- A file or a pipe is read once, and is the same list however often it's named, by any names. A
  terminal is read each time that it's named.
- A query prints nothing unless both lists are valid.
- A loaded list takes 8 bytes for each 64-id word of its range, or if most of those are empty, 12
  for each that isn't and up to 4 for each id. While its group is timed, it takes that again, and a
  little over 4 bytes for each id. A list from a pipe, or with a mistake in it, is first read whole.
