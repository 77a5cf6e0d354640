# Reviews

## 2027-01-07, at 5c6a9dc

Three bugs, all of which need the index to change during a run. With files that stay as they are, I
saw no wrong answer and no panic.

### Bugs

**1. If FOLDER is replaced during a search, every word that hasn't been named yet is silently
empty.** So it finds nothing for a wanted word, and leaves nothing out for a left-out one. Here the
index is replaced by an identical copy, as when a rebuilt one is put in place:

    mkdir index; echo 1 2 3 > index/cat; echo 2 > index/dog; echo 3 > index/fox
    { echo cat; sleep 1; cp -a index new; mv index old; mv new index; rm -r old
      echo dog; echo 'cat -fox'; } | postings search index --method merge

- Right: the last two answers are `1: 2` and `2: 1 2`, by either the old index or the new, or else
  they're errors. README.md says that a list is read when a query first names it, and both files are
  in FOLDER then. NOTES.md only excuses a file that changes after a query has named it.
- Seen, on every try: `0:` and `3: 1 2 3`, with nothing on standard error and exit code 0. It's the
  same if FOLDER is a link that's moved to the new index before the old one is removed.

**2. `query a b` sometimes prints all of `a`, if the files are being replaced by renames.** Keep
this running, and repeat `postings query a b --method merge` beside it:

    import os
    while True:
        for name, ids in ("a", "0 2 4"), ("b", "1 3 5"):
            with open("new", "w") as file: file.write(ids)
            os.rename("new", name)

- Right: no output. Both files are always whole, and `b` never has an id of `a` (NOTES.md, rule 2).
- Seen, on ext4: 11 of 20,000 runs printed 0, 2 and 4, with exit code 0. With lists of 30,000 ids, 8
  of 11,611 runs printed all of `a`. With a pause of 50 ms between rounds, none of 12,036 did.

**3. In a large index that's growing, each new word that's a number or is in Cyrillic takes a third
of a second.** Start a search on a folder of 500,000 lists. Then, 300 times, add a file and ask for
its word.

- Right: about the same time, however the words are spelled. `new0` to `new299` take 0.02 s in all.
- Seen: `новое0` to `новое299` take 93 s, and `770` to `77299` take 99 s. The answers are right.

### For the owner to decide

None of these breaks a written rule.
- **Should a search notice that a list has changed?** One that's half written when it's first named
  is kept that way: it still answered `5: 1 2 3 4 5` once the file had ten ids. And after a field's
  subfolder is replaced, old and new lists are mixed: `t:a t:b` gave `0:`, though the two lists
  shared an id in both versions. Neither gives a warning.
- **Should a list have a way to show that it's whole?** A file that's cut short is accepted if its
  ids still ascend. `5 100`, cut to `5 10`, gives an id that was never there.
- **Should a link to a list be an error, and not an empty list?** With `vixen` a link to `fox`,
  `cat -vixen` silently keeps fox's ids, though `query` follows the same link.
- **Will queries leave many words out of a long result?** Each one costs a pass over that result.
  From 20 million ids spaced 200 apart, leaving out 1,000 words of one id each took 118 s. The same
  ids as one word took 0.4 s.
- **Will a search run for long on strangers' words?** Three million unknown words took 244 MB, which
  is kept until the run ends.
- **Should `--out` be checked before tuning?** With a mistyped folder, `tune` ran for 11 s, and then
  gave neither a table nor a report.

### What I tried

- About 35,000 runs of `query` and 350,000 search lines against a separate model, by each method and
  by random tables, on 1 to 4 cores, comparing ids, plans and exit codes. They had fields, limits,
  repeats, padding, CR LF, clustered ids and ids up to 2^32 - 1. Also 2,000 runs of `tune-on`.
- 1,500 long files, damaged or cut short where their pieces meet. Each was read rightly, or refused
  on the right line.
- Files and subfolders that can't be read, with real permissions. Links, slow pipes, the program
  piped into itself, closed input and output, signals, bad tables and the edges of the options.
- A list of 100 million ids, a line of 2 million words, a word of 500 MB and `tune --size 20000000`.

I didn't try a disk that ignores case, or a processor without AVX-512.
