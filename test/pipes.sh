#!/bin/sh
# Gives the built program, $PROGRAM, lists through real pipes. It starts in an empty folder.
set -eu

seq 0 2 20 > twos

# A pipe is one list, however often it's named.
cat twos | "$PROGRAM" query /dev/stdin /dev/stdin --method merge | cmp twos -
