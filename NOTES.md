# Notes

## Rules that must always hold
1. For every pair of lists, merge, galloping and bitset AND give the same answer: exactly the ids
   that are in both, ascending and without duplicates. So it's empty if either list is.
2. A galloping probe never reads past the end of either list.
3. Intersecting into the caller's buffer never allocates or frees memory.
4. The dispatch table has exactly one method for every size ratio from 1 upward, at every density.
   Where that ratio and density were timed, it's the method that was fastest.
5. A search's matches are exactly the ids that are in every wanted list and in no left-out one,
   ascending and without duplicates, whatever the method, the table, the order of its words or the
   queries before it. A field's list counts just as any other does.
6. Each line of a search's input gets exactly one line of output, in order, even if it names a bad
   list with any amount of text after its mistake.
7. No word of a query can make it read anything but FOLDER's own lists. Those are the files that
   are directly in it, and only for a word with a colon, those in one of its subfolders.
8. No word is answered as empty because the index was replaced, or from another name's list.
9. Tuning never replaces a file that holds anything but a table.

## Other rules

### Lists and `query`
- `query` and `tune-on` read a file or a pipe once, and it's the same list however often it's named,
  by any names. A terminal is read each time that it's named. If files are replaced during the run,
  each name's list is one that it had, though not always at the same moment as the others.
- `query` prints nothing unless both lists are valid.
- A loaded list takes 8 bytes for each 64-id word of its range, or if most of those are empty, 12
  for each that isn't and up to 4 for each id. While its group is timed, it takes that again, and a
  little over 4 bytes for each id.

### Tuning and the table
- If two lists have the same size, the sparser one gives the pair's density.
- A pair with an empty list has no ratio, so tuning checks it and doesn't time it. If every pair is
  like that, `tune-on` writes no table.
- Pairs are timed together if their ratios and their spacings round down to the same powers of two.
  So the report's line for 1/8 and 64 stands for spacings 8 to 15 and ratios 64 to 127.
- A time is the mean for one pair, in the median round, with its ids and bitsets already in memory.
  The lists are used again and again, so those that fit in the processor's cache are timed from
  there. `query` unpacks its lists each time that it merges or gallops, and that isn't timed.
- The lowest time wins, however narrowly, so two runs may differ where methods are close. An exact
  tie goes to the merge, and then to galloping.
- A ratio or a spacing that wasn't timed gets the method of the nearest one below it that was. The
  lowest that was timed also stands for all those down to 1.
- Generated ids are spread evenly at random, and about a quarter of a short list is drawn from the
  long one.
- `tune` refuses a `--size` and `--max-spacing` whose product is above two thirds of 2^32.
- `--out` is judged by the file that it leads to, even by a link or as `/dev/stdout`, and that file
  is replaced whole or not at all. It can't be one of the lists or a named pipe, though
  `/dev/stdout` does write to a pipe. A file with only whitespace isn't empty, and one that can't be
  read is refused even if it is. It's judged again after the timing, so only a file that's put there
  during the save itself can be lost. If it can't be written, that's usually only found after the
  timing, and no report is printed.

### `search`
- A word is any bytes but spaces, tabs and the line's ending, and needn't be UTF-8. The last line
  needs no ending, and a byte-order mark at the start of the input is dropped. `--explain` escapes
  bytes that aren't text.
- A symbolic link is neither a list nor a field's subfolder, so a synonym needs a hard link or a
  copy. A pipe or a device isn't a list either. So if FOLDER has one of those, or a folder, under
  the name `title:cat`, that word's list is still the file `cat` in `title`.
- Fields don't nest. A word with a slash has an empty list, as has one whose field is `.` or `..`.
- If a subfolder can't be read, a word of that field has a bad list even if its file isn't there.
- `search` keeps what it first finds for a word, even if that's no list or a bad one. So a file
  that's added or mended after a query has named it isn't seen until the next run.
- If FOLDER can no longer be looked at, a new word with no list is a bad one. If the folder that was
  opened is put back, new words can be empty again.
- There's no step if the first wanted list is empty. So if `owl` has no list, `fox owl` is explained
  as `plan: owl`.
- A query with bad lists gets one message on standard error, for the word that its answer names.
- `search` exits with 3 if its reader stops early, where `query` ends quietly. It exits with 2 if
  its input can't be read.
