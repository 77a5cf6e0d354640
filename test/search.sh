#!/bin/sh
# Searches a few million ids with the built program, $PROGRAM. Each check is a function, which the
# loop at the end runs in a folder of its own, with an empty index.
set -eu
. "$(dirname "$0")/helpers.sh"

# Adds a list of each step's multiples to the index, as by2, by3 and so on.
add_multiples() {
  for step in "$@"; do seq 0 "$step" 6000000 > "index/by$step"; done
}

# Writes the ids on standard input as an answer.
answer() {
  cat > ids
  echo "$(($(wc -l < ids))): $(paste -s -d ' ' ids)"
}

# Writes the answers to `by2`, `by2 by3 by5` and `-by5 by3 -by7 by2`.
long_answers() {
  seq 0 2 6000000 | answer
  seq 0 30 6000000 | answer
  seq 0 6 6000000 | awk '$1 % 5 && $1 % 7' | answer
}

# Long answers are written in parts.
check_long_answers() {
  add_multiples 2 3 5 7
  long_answers > expected
  for method in merge gallop bitset; do
    printf 'by2\nby2 by3 by5\n-by5 by3 -by7 by2\n' |
      "$PROGRAM" search index --method $method > found
    cmp expected found
  done
  for limit in 16383 16384 16385 32768; do
    echo by2 | "$PROGRAM" search index --method merge --limit $limit > found
    head -n 1 expected | cut -d ' ' -f "1-$((limit + 1))" | cmp - found
  done
}

# A field's long list counts as any other does, wanted or left out.
check_long_fields() {
  add_multiples 2 3 5 7
  mkdir index/sub
  mv index/by3 index/sub/three
  mv index/by5 index/sub/five
  long_answers > expected
  for method in merge gallop bitset; do
    printf 'by2\nby2 sub:three sub:five\n-sub:five sub:three -by7 by2\n' |
      "$PROGRAM" search index --method $method > found
    cmp expected found
  done
}

# These take a few seconds. They'd take minutes if each query read, copied or went through a long
# list.
check_many_queries() {
  add_multiples 2 3
  echo 1 5999999 6000000 > index/rare
  echo 0 4199998600 > index/ends
  seq 0 1400 4199998600 > index/sparse
  yes 'rare -by2
ends -sparse
by2
by2 by3 rare' | head -n 2000000 |
    timeout 40 "$PROGRAM" search index --method gallop --limit 1 > found
  head -n 4 found > round
  printf '2: 1\n0:\n3000001: 0\n1: 6000000\n' | cmp - round
  yes "$(cat round)" | head -n 2000000 | cmp - found
}

# Nothing but an ordinary file is opened, so a pipe can't stall a search. A name needn't be UTF-8.
check_odd_words() {
  mkdir index/sub
  for list in secret index/dog index/sub/cat; do echo 7 > $list; done
  echo 9 > "index/$(printf 'caf\351')"
  ln -s ../secret index/outside
  ln -s sub/cat index/below
  mkfifo index/pipe
  printf 'outside\nbelow\npipe\n%s\ndog\0\n%0300d\ncaf\351\n' "$PWD/secret" 0 |
    timeout 30 "$PROGRAM" search index --method merge > found
  printf '0:\n0:\n0:\n0:\n0:\n0:\n1: 9\n' | cmp - found
}

# No field leads through a link or out of the folder. A word can be longer than a file's name.
check_odd_fields() {
  long=$(printf '%0255d' 0)
  mkdir index/sub "index/$long"
  echo 7 > secret
  echo 9 > "index/$long/$long"
  ln -s .. index/above
  ln -s ../../secret index/sub/outside
  mkfifo index/pipe index/sub/pipe
  printf '%s\n' above:secret ..:secret sub:../../secret sub:outside sub:pipe pipe:cat \
    "$long:$long" | timeout 30 "$PROGRAM" search index --method merge > found
  printf '0:\n0:\n0:\n0:\n0:\n0:\n1: 9\n' | cmp - found
}

# A bad list doesn't end a search, though it's far too big for memory. This one is mostly a hole.
check_huge_bad_list() {
  echo 1 2 3 > index/cat
  echo '{"text": "the cat"}' > index/corpus
  truncate -s 1T index/corpus
  printf 'cat\ncorpus\ncat\n' |
    expect_exit 2 timeout 30 "$PROGRAM" search index --method merge > found 2> message
  rm index/corpus
  printf '3: 1 2 3\nerror: bad list for corpus\n3: 1 2 3\n' | diff - found
  echo 'postings: index/corpus: line 1: expected an id from 0 to 4294967295' | diff - message
}

# Asks for `cat` in the folder $2, from the folder $1. Then it runs $3, and asks for new words.
search_across() {
  rm -rf live first second old
  mkdir -p first/title second
  for folder in first first/title; do echo 1 2 3 > $folder/cat; done
  echo 2 > first/404
  echo 9 | tee second/404 > second/owl
  if [ "$2" = link ]; then ln -sfn first link; else mv first live; fi
  (cd "$1" && exec timeout 30 "$PROGRAM" search "$2" --method merge) \
    < queries > answers 2> message &
  exec 3> queries 4< answers
  echo cat >&3
  read -r line <&4
  eval "$3"
  printf '%s\n' cat 404 title:cat 'cat -owl' >&3
  exec 3>&-
  cat <&4 > found
  exec 4<&-
  expect_exit 2 wait $!
  test "$(sort -u message)" = "postings: $2: the index was replaced or removed"
}

# A search stays with the folder that it opened, and what isn't there any more is an error.
check_replaced_index() {
  mkfifo queries answers
  printf '%s\n' '3: 1 2 3' '1: 2' '3: 1 2 3' 'error: bad list for owl' > moved
  { echo '3: 1 2 3'; printf 'error: bad list for %s\n' 404 title:cat owl; } > removed
  search_across . live 'mv live old; mv second live'
  cmp moved found
  search_across . live 'mv live old; mv second live; rm -r old'
  cmp removed found
  search_across . link 'ln -sfn second link'
  cmp moved found
  search_across . link 'ln -sfn second link; rm -r first'
  cmp removed found
  search_across . live 'rm -r live; mkdir live'
  cmp removed found
  search_across live . 'rm -r live'
  cmp removed found
}

# A front end waits for each answer before it asks again.
check_front_end() {
  add_multiples 2 3 5
  mkfifo queries answers
  timeout 30 "$PROGRAM" search index --method bitset --limit 2 < queries > answers &
  exec 3> queries 4< answers
  for step in 3 5; do
    echo "by2 by$step" >&3
    read -r line <&4
    test "$line" = "$((3000000 / step + 1)): 0 $((2 * step))"
  done
  exec 3>&- 4<&-
  wait $!
}

# Output that can't be written gives exit code 3, whether the disk is full or the reader has gone.
check_lost_output() {
  add_multiples 2
  echo 1 2 3 > index/cat
  if [ -w /dev/full ]; then
    echo cat | expect_exit 3 "$PROGRAM" search index --method merge > /dev/full 2> message
    grep -q "the output is incomplete" message
  fi
  echo by2 | { "$PROGRAM" search index --method merge 2> message || echo $? > status; } |
    head -c 1 > found
  echo 3 | cmp - status
}

for check in long_answers long_fields many_queries odd_words odd_fields huge_bad_list \
  replaced_index front_end lost_output; do
  echo "check_$check"
  mkdir -p $check/index
  (cd $check; check_$check)
  rm -r $check
done
