#!/bin/sh
# Runs the built program, $PROGRAM, in an empty folder.
set -eu

"$PROGRAM" --help | grep -q usage

for level in easy medium hard; do
  "$PROGRAM" --level $level --seed 4294967295 > printed
  "$PROGRAM" --level $level --seed 4294967295 --out saved
  cmp printed saved
done

# The shell sends the story to the file that --key names.
"$PROGRAM" --seed 7 > story
status=0
"$PROGRAM" --seed 7 --key both > both 2> error || status=$?
cmp story both
test $status = 1
grep -q "the key wasn't saved" error

# The shell sends the key to the file that --out names.
status=0
"$PROGRAM" --seed 7 --out both --key /dev/stdout > both 2> error || status=$?
cmp story both
test $status = 1
grep -q "the key wasn't saved" error
