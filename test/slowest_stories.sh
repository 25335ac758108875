#!/bin/sh
# The stories that have the most starts to try are each answered within five seconds.
set -eu

opening="herder Al\nherder Bo\nherder Cy\nAl gives Di 1"
gifts="Bo gives Di 1\nCy gives Di 1\nAl gives Di 1\nBo gives Di 1\nCy gives Di 1"

# Every start fits.
printf "$opening\nAl gives Di 1\n$gifts" > own
timeout 5 "$PROGRAM" --story own --level hard --out story --key key

# The key can undo no start, however many boxes it tries.
printf "$opening\nBo takes 1/2 of Al's original\n$gifts" > own
status=0
timeout 5 "$PROGRAM" --story own --level hard 2> error || status=$?
test $status = 1
grep -q "can't be worked backward" error
