#!/bin/sh
# Sends the built program's output through the shell. keep_both_pages.py covers two pages that are
# bound for one file.
set -eu

"$PROGRAM" --help | grep -q usage

# A page is the same whether it's printed or saved.
for level in easy medium hard; do
  "$PROGRAM" --level $level --seed 4294967295 > printed
  "$PROGRAM" --level $level --seed 4294967295 --out saved
  cmp printed saved
done

# No page is added to the story file.
printf 'herder Al\nAl gives Bo 3\n' > own
cp own before
for options in "" "--out story --key /dev/stdout"; do
  status=0
  "$PROGRAM" --story own $options >> own 2> error || status=$?
  cmp before own
  test $status = 1
  grep -q "would be replaced by a page" error
done
