#!/bin/sh
# Runs the built program, $PROGRAM, in an empty folder.
set -eu

"$PROGRAM" --help | grep -q usage

for level in easy medium hard; do
  "$PROGRAM" --level $level --seed 4294967295 > printed
  "$PROGRAM" --level $level --seed 4294967295 --out saved
  cmp printed saved
done
