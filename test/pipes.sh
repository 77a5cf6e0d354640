#!/bin/sh
# Gives the built program, $PROGRAM, lists through real pipes. It starts in an empty folder.
set -eu

seq 0 2 20 > twos
seq 0 3 300 > threes
seq 0 5 50000 > fives

# A pipe is one list, however often it's named.
cat twos | "$PROGRAM" query /dev/stdin /dev/stdin --method merge | cmp twos -

# Two pipes are two lists.
seq 0 6 20 > sixes
cat twos | { cat threes | "$PROGRAM" query /dev/fd/3 /dev/stdin --method merge; } 3<&0 | cmp sixes -

# It makes no difference how a list arrives, or by which names. `twos` is also on standard input,
# and `threes` is written once to a named pipe.
names="twos /dev/stdin /dev/fd/0 threes named link fives"
mkfifo named
ln -s named link

files_for() {
  echo "$*" | sed 's,/dev/stdin,twos,g; s,/dev/fd/0,twos,g; s,named,threes,g; s,link,threes,g'
}

# The time limits stop a reader or a writer that waits for the other.
with_pipes() {
  case "$*" in *named* | *link*) timeout 30 sh -c 'cat threes > named' & ;; esac
  cat twos | timeout 30 "$PROGRAM" "$@"
  wait
}

groups_in() { awk '{ print $1, $2 }' "$1"; }

for first in $names; do
  for second in $names; do
    query="query $first $second --method merge"
    "$PROGRAM" $(files_for $query) > expected
    with_pipes $query > found
    cmp expected found || { echo "$query"; exit 1; }

    # Each of these pairs has a line of the report to itself, unless it's the same as another.
    tuning="tune-on $first $second $second fives $first $first --time 1us --out table"
    "$PROGRAM" $(files_for $tuning) > report
    groups_in report > expected
    with_pipes $tuning > report
    groups_in report | cmp expected - || { echo "$tuning"; exit 1; }
  done
done

# There can be more files than a process may have open, each of them named twice.
mkdir many
for id in $(seq 300); do echo "$id" > "many/$id"; done
(ulimit -n 100 && "$PROGRAM" tune-on many/* many/* --time 1us --out table > report)
test "$(wc -l < report)" -eq 2
