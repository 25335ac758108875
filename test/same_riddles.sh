#!/bin/sh
# A level and a seed always give the same riddle, so that a teacher can make a lost key again.
set -eu

# The story's page on A4 is fixed, byte for byte.
for level in easy medium hard; do
  for seed in 1 7 302; do "$PROGRAM" --level $level --seed $seed; done
done > stories
test "$(cksum < stories)" = "3453786238 163372"

# So are the words of a riddle and of its working. Hard seeds 1302 and 1309 each pass over a story
# whose first share can't be drawn as boxes.
for level in easy medium hard; do
  for seed in $(seq 1300 1399); do "$PROGRAM" --level $level --seed $seed --text --key /dev/stdout; done
done | cksum > sum
test "$(cat sum)" = "986780911 743779"
