# Reviews

## 2027-01-07, at 5c6a9dc

Three bugs, all of which need the index to change during a run. With files that stay as they are, I
saw no wrong answer and no panic.

### Bugs

**1. If FOLDER is replaced during a search, every word that hasn't been named yet is silently
empty.** So it finds nothing for a wanted word, and leaves nothing out for a left-out one. Here the
index is replaced by an identical copy, as when a rebuilt one is put in place:

    mkdir index; echo 1 2 3 > index/cat; echo 2 > index/dog; echo 3 > index/fox
    { echo cat; sleep 1; cp -a index new; mv index old; mv new index; rm -r old
      echo dog; echo 'cat -fox'; } | postings search index --method merge

- Right: the last two answers are `1: 2` and `2: 1 2`, by either the old index or the new, or else
  they're errors. README.md says that a list is read when a query first names it, and both files are
  in FOLDER then. NOTES.md only excuses a file that changes after a query has named it.
- Seen, on every try: `0:` and `3: 1 2 3`, with nothing on standard error and exit code 0. It's the
  same if FOLDER is a link that's moved to the new index before the old one is removed.

**2. `query a b` sometimes prints all of `a`, if the files are being replaced by renames.** Keep
this running, and repeat `postings query a b --method merge` beside it:

    import os
    while True:
        for name, ids in ("a", "0 2 4"), ("b", "1 3 5"):
            with open("new", "w") as file: file.write(ids)
            os.rename("new", name)

- Right: no output. Both files are always whole, and `b` never has an id of `a` (NOTES.md, rule 2).
- Seen, on ext4: 11 of 20,000 runs printed 0, 2 and 4, with exit code 0. With lists of 30,000 ids, 8
  of 11,611 runs printed all of `a`. With a pause of 50 ms between rounds, none of 12,036 did.

**3. In a large index that's growing, each new word that's a number or is in Cyrillic takes a third
of a second.** Start a search on a folder of 500,000 lists. Then, 300 times, add a file and ask for
its word.

- Right: about the same time, however the words are spelled. `new0` to `new299` take 0.02 s in all.
- Seen: `новое0` to `новое299` take 93 s, and `770` to `77299` take 99 s. The answers are right.

### For the owner to decide

None of these breaks a written rule.
- **Should a search notice that a list has changed?** One that's half written when it's first named
  is kept that way: it still answered `5: 1 2 3 4 5` once the file had ten ids. And after a field's
  subfolder is replaced, old and new lists are mixed: `t:a t:b` gave `0:`, though the two lists
  shared an id in both versions. Neither gives a warning.
- **Should a list have a way to show that it's whole?** A file that's cut short is accepted if its
  ids still ascend. `5 100`, cut to `5 10`, gives an id that was never there.
- **Should a link to a list be an error, and not an empty list?** With `vixen` a link to `fox`,
  `cat -vixen` silently keeps fox's ids, though `query` follows the same link.
- **Will queries leave many words out of a long result?** Each one costs a pass over that result.
  From 20 million ids spaced 200 apart, leaving out 1,000 words of one id each took 118 s. The same
  ids as one word took 0.4 s.
- **Will a search run for long on strangers' words?** Three million unknown words took 244 MB, which
  is kept until the run ends.
- **Should `--out` be checked before tuning?** With a mistyped folder, `tune` ran for 11 s, and then
  gave neither a table nor a report.

### What I tried

- About 35,000 runs of `query` and 350,000 search lines against a separate model, by each method and
  by random tables, on 1 to 4 cores, comparing ids, plans and exit codes. They had fields, limits,
  repeats, padding, CR LF, clustered ids and ids up to 2^32 - 1. Also 2,000 runs of `tune-on`.
- 1,500 long files, damaged or cut short where their pieces meet. Each was read rightly, or refused
  on the right line.
- Files and subfolders that can't be read, with real permissions. Links, slow pipes, the program
  piped into itself, closed input and output, signals, bad tables and the edges of the options.
- A list of 100 million ids, a line of 2 million words, a word of 500 MB and `tune --size 20000000`.

I didn't try a disk that ignores case, or a processor without AVX-512.

## 2027-01-07, second review, at 0c1e19a

One new bug, which ends a run. I saw no wrong answer. The code hasn't changed since the review
above, so its three bugs are still open, and I didn't try them again.

### Bug

**4. A bad list that's too big for memory crashes a search, even if its mistake is on the first
line.** So if the documents are kept beside the lists, one query that has that file's name ends the
run. On a machine with 24 GB, with a file that's padded to stand for them:

    mkdir index; echo 1 2 3 > index/cat
    echo '{"text": "the cat"}' > index/corpus; truncate -s 30G index/corpus
    printf 'cat\ncorpus\ncat\n' | postings search index --method merge

- Right: `3: 1 2 3`, `error: bad list for corpus` and `3: 1 2 3`, with exit code 2. README.md says
  that later queries are still answered, and each line gets an answer (NOTES.md, rule 9). NOTES.md
  does say that a list with a mistake is first read whole, but not that this can end the run.
- Seen, on every try: the first answer alone, then `stopped: Memory` with a stack trace, and exit
  code 102. `query` and `tune-on` also exit with 102. With a file of 8 GB the answers are right, but
  the one for `corpus` takes 30 s and 8 GB.
- A list that fits while it's whole does it too, once it's cut short. After `seq 100000000 >
  index/the`, and under `ulimit -v 1000000`, the word `the` is answered, using 450 MB. After
  `truncate -s -2 index/the`, it crashes the search in the same way.

### For the owner to decide

None of these gives a wrong id.
- **Should `--out` refuse to replace a file that isn't a table?** With the table's name forgotten,
  `tune-on --out index/*` on three lists replaced the first with a table, and exited with 0. That
  list is lost. Only the lists that are being timed are protected.
- **Should `tune-on` time a pair in the order that `search` uses?** NOTES.md says that pairs are
  timed as they're given, and that matters if their sizes are equal. With `a` as `seq 0 2 19999999`
  and `b` as `seq 20000000 2 39999999`, `tune-on a b` chose bitsets and `tune-on b a` the merge.
  2,000 searches for `b a` took 0.03 s by the first table, and 10 s by the second.
- **Will real ids cluster?** Then `tune`'s table can be 100 times slower than the best method, and
  only NOTES.md warns of clusters. One list had the ids below 2 million and also 2^32 - 1, and the
  other had 4,000 runs of 500, a million apart. 2,000 searches took 19 s by `tune`'s table, and
  0.2 s by bitsets or by `tune-on`'s table.

### What I tried

- The code for processors without AVX-512, by `stet build --no-avx512` and under valgrind: about
  8,800 runs of `query` and 220,000 search lines against a separate model, and 2,200 runs of
  `tune-on`. The lists were built around the edges of blocks, words and windows. The usual build got
  half as many again.
- 2,000 odd names, each as a word, as a field and as a field's word. They had every byte that a
  name can, broken UTF-8 and lengths up to 255 bytes. Also words with NUL, and names whose twin in
  the other case is a link or a pipe.
- 1,100 runs with one system call made to fail, and low limits on open files. Each gave the right
  answer or an error, and a saved table was always the old one or a whole new one.
- Asking one query at a time through pipes, sockets and a terminal, blocking or not, and a byte at a
  time. Slow readers and a full disk.
- `--out` and `--table` through links and by odd paths, and two tunings that save one table while
  queries read it. `--out /dev/stdout` does write to a pipe, though NOTES.md says it can't be one.
- A list of 495 million ids in 5.4 GB, `tune-on` with 40,000 files, and `tune --size 100000000`.
- Tuned tables against each method's time in a search, on 165 queries of even and clustered lists.

I didn't try a disk that ignores case, or a processor without AVX2.
