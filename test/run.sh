#!/bin/sh
# Runs the built program, $PROGRAM, in an empty folder.
set -eu

"$PROGRAM" --help | grep -q usage

for level in easy medium hard; do
  "$PROGRAM" --level $level --seed 4294967295 > printed
  "$PROGRAM" --level $level --seed 4294967295 --out saved
  cmp printed saved
done

# The shell sends the story to the file that --key names.
"$PROGRAM" --seed 7 > story
status=0
"$PROGRAM" --seed 7 --key both > both 2> error || status=$?
cmp story both
test $status = 1
grep -q "the key wasn't saved" error

# The shell sends the key to the file that --out names.
status=0
"$PROGRAM" --seed 7 --out both --key /dev/stdout > both 2> error || status=$?
cmp story both
test $status = 1
grep -q "the key wasn't saved" error

# A story on A4 is the same file that it was before there was a choice of paper.
for level in easy medium hard; do
  for seed in 1 7 302; do "$PROGRAM" --level $level --seed $seed; done
done > stories
test "$(cksum < stories)" = "3453786238 163372"

# A seed keeps its riddle and its working. On the way, hard seeds 1302 and 1309 pass over a story
# whose first share can't be drawn as boxes.
for level in easy medium hard; do
  for seed in $(seq 1300 1399); do "$PROGRAM" --level $level --seed $seed --text --key /dev/stdout; done
done | cksum > sum
test "$(cat sum)" = "986780911 743779"

# The shell sends a page to the story file.
printf 'herder Al\nAl gives Bo 3\n' > own
cp own before
for options in "" "--out story --key /dev/stdout"; do
  status=0
  "$PROGRAM" --story own $options >> own 2> error || status=$?
  cmp before own
  test $status = 1
  grep -q "would be replaced by a page" error
done

# These stories have the most starts to try. All of the first's fit, and the key can undo none of
# the second's, however many boxes it tries.
opening="herder Al\nherder Bo\nherder Cy\nAl gives Di 1"
gifts="Bo gives Di 1\nCy gives Di 1\nAl gives Di 1\nBo gives Di 1\nCy gives Di 1"
printf "$opening\nAl gives Di 1\n$gifts" > own
timeout 5 "$PROGRAM" --story own --level hard --out story --key key
printf "$opening\nBo takes 1/2 of Al's original\n$gifts" > own
status=0
timeout 5 "$PROGRAM" --story own --level hard 2> error || status=$?
test $status = 1
grep -q "can't be worked backward" error
