#!/bin/sh
# Runs the built program, $PROGRAM, on lists of a few million ids. It starts in an empty folder.
set -eu
. "$(dirname "$0")/helpers.sh"

seq 0 2 6000000 > twos
seq 0 3 6000000 > threes
seq 0 6 6000000 > sixes

for method in merge gallop bitset; do
  "$PROGRAM" query twos threes --method $method > found
  cmp sixes found
done

# An answer this long is printed as its parts are ready. These lists' pieces have very different
# ranges, so the parts take different times, and some are empty.
uneven_list() {
  awk -v seed="$1" 'BEGIN {
    srand(seed)
    for (n = 0; n < 1000000; n++) {
      if (n % 50000 == 0) widest_gap = 4 ^ int(rand() * 4)
      print id += 1 + int(rand() * widest_gap)
    }
  }'
}
uneven_list 1 > one
uneven_list 2 > other
sort -n -m one other | uniq -d > both
test -s both
for method in merge gallop bitset; do
  "$PROGRAM" query one other --method $method > found
  cmp both found
done

# A pipe is read in order, and so is a file with a very long word.
cat twos | "$PROGRAM" query /dev/stdin threes --method bitset | cmp sixes -
{ printf '%0300000d\n' 0; cat twos; } > padded
"$PROGRAM" query padded threes --method bitset | cmp sixes -

# Vertical tabs separate the ids of a long file too.
tr '\n' '\v' < twos > tabbed
"$PROGRAM" query tabbed threes --method bitset | cmp sixes -

# A mistake far into a long file is reported on its line, and nothing is printed.
sed '2000000s/.*/5/' twos > unsorted
expect_exit 2 "$PROGRAM" query threes unsorted --method merge > found 2> message
test ! -s found
echo "postings: unsorted: line 2000000: the ids aren't in ascending order" | diff - message

# So is one that has a terabyte after it, nearly all of it a hole, and by tuning too.
truncate -s 1T unsorted
for command in "query threes unsorted --method merge" "tune-on threes unsorted --out table"; do
  expect_exit 2 timeout 30 "$PROGRAM" $command > found 2> message
  test ! -s found
  echo "postings: unsorted: line 2000000: the ids aren't in ascending order" | diff - message
done
rm unsorted

# This list takes several rounds of the longest kind. Then it's cut short in its last id.
seq 30000000 > long
"$PROGRAM" query long threes --method merge > found
tail -n +2 threes | cmp - found
truncate -s -2 long
expect_exit 2 "$PROGRAM" query long threes --method merge 2> message
echo "postings: long: line 30000000: the ids aren't in ascending order" | diff - message
rm long

# Output that can't be written is reported, and a reader that stops early ends the query quietly.
if [ -w /dev/full ]; then
  expect_exit 3 "$PROGRAM" query twos threes --method bitset > /dev/full 2> message
  grep -q "the output is incomplete" message
fi
"$PROGRAM" query twos threes --method bitset 2> message | head -n 1 > found
echo 0 | cmp - found
test ! -s message
