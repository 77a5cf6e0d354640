#!/bin/sh
# Tunes the built program, $PROGRAM, by the real clock, and queries with the tables that it writes.
set -eu
. "$(dirname "$0")/helpers.sh"

seq 0 2 2000000 > even
seq 1 2 2000000 > odd
seq 0 1500 1500000000 > sparse
echo 1500000000 > last

# The heading, and 17 ratios at each of 2 densities.
"$PROGRAM" tune --max-spacing 2 --out generated.json > report
test "$(wc -l < report)" -eq 35
"$PROGRAM" query sparse even --table generated.json > found
seq 0 1500 2000000 | cmp - found

# Checks the method that the table gives for two lists.
expect_method() {
  "$PROGRAM" query "$2" "$3" --table loaded.json --explain > found 2> method
  echo "method: $1" | diff - method
}

# These races are won by ten times or more, so that a busy machine can't turn them.
"$PROGRAM" tune-on even odd last sparse --out loaded.json > report
expect_method bitset even odd
test ! -s found
expect_method gallop last sparse
cmp last found

expect_refusal() {
  expect_exit 2 timeout 30 "$PROGRAM" tune --out "$@" > report 2> message
  test ! -s report
  echo "postings: $1: --out can only replace a table or an empty file" | diff - message
}

# A file of a terabyte, nearly all of it a hole, is refused at once, even if it starts as a table.
for start in even loaded.json; do
  cp $start huge
  truncate -s 1T huge
  expect_refusal huge --time 1h
  rm huge
done

# So is a list that turns up during the timing, which takes about six seconds.
expect_refusal late --size 2 --max-spacing 1 --time 1s &
sleep 1
echo 1 2 3 > late
wait $!
echo 1 2 3 | cmp - late
