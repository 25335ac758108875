#!/bin/sh
# Runs the built program, $PROGRAM, in an empty folder.
set -eu

"$PROGRAM" --help | grep -q usage

for level in easy medium hard; do
  "$PROGRAM" --level $level --seed 4294967295 > printed
  "$PROGRAM" --level $level --seed 4294967295 --out saved
  cmp printed saved
done

# The shell sends the story to the file that --key names.
"$PROGRAM" --seed 7 > story
status=0
"$PROGRAM" --seed 7 --key both > both 2> error || status=$?
cmp story both
test $status = 1
grep -q "the key wasn't saved" error

# The shell sends the key to the file that --out names.
status=0
"$PROGRAM" --seed 7 --out both --key /dev/stdout > both 2> error || status=$?
cmp story both
test $status = 1
grep -q "the key wasn't saved" error

# The paper changes nothing in plain text.
"$PROGRAM" --level easy --seed 1 --paper letter --text --key /dev/stdout | cat > printed
diff - printed <<'END'
Bashir and the Borrowed Goat

Bashir keeps a herd of goats. Yara and Nadia come to visit, bringing no goats.

1. Yara takes one third of Bashir's original herd, and then 1 more from Bashir.
2. To make the next division work, Bashir borrows 1 goat from a trader.
3. Nadia takes one quarter of what remains in Bashir's herd, counting the borrowed goat.
4. Bashir returns the borrowed goat to the trader.

At the end:
- Bashir has 8 goats.

How many goats were in Bashir's original herd?

An "original herd" is that person's herd at the very start. "What remains" is all that's in the herd at that moment.

Sharing Out the Herd: level easy, seed 1
At the start, Bashir had 18 goats.

Start from the end: Bashir has 8 goats.

Undo event 4: Bashir returns the borrowed goat to the trader.
  Bashir had 8 + 1 = 9.

Undo event 3: Nadia takes one quarter of what remains in Bashir's herd, counting the borrowed goat.
  What Bashir kept is three quarters, so one quarter is 9 ÷ 3 = 3.
  Bashir had 4 × 3 = 12.

Undo event 2: To make the next division work, Bashir borrows 1 goat from a trader.
  Bashir had 12 − 1 = 11.

Undo event 1: Yara takes one third of Bashir's original herd, and then 1 more from Bashir.
  Put back the extra 1: 11 + 1 = 12.
  That is two thirds, so one third is 12 ÷ 2 = 6.
  Bashir had 3 × 6 = 18.

Check by playing the story forward
  After      Bashir  Yara  Nadia  On loan  All but loans
  the start      18     0      0        0             18
  event 1        11     7      0        0             18
  event 2        12     7      0        1             18
  event 3         9     7      3        1             18
  event 4         8     7      3        0             18

Sharing Out the Herd: level easy, seed 1
END

"$PROGRAM" --level medium --seed 7 --animal llama --paper a4 --text | cat > printed
diff - printed <<'END'
Zola and the Borrowed Llamas

Tariq and Zola are neighbors, and each keeps a herd of llamas.

1. Zola takes one half of Tariq's original herd.
2. To make the next division work, Zola borrows 2 llamas from a trader.
3. Tariq takes one fifth of what remains in Zola's herd, counting the 2 borrowed llamas.
4. Zola returns the 2 borrowed llamas to the trader.
5. Tariq gives Zola as many llamas as Zola already has, doubling Zola's herd.

At the end:
- Zola has 44 llamas.
- Together, Tariq and Zola have 50 llamas.

How many llamas did Tariq and Zola each have at the start?

An "original herd" is that person's herd at the very start. "What remains" is all that's in the herd at that moment.

Sharing Out the Herd: level medium, seed 7
END

# A story on A4 is the same file that it was before there was a choice of paper.
for level in easy medium hard; do
  for seed in 1 7 302; do "$PROGRAM" --level $level --seed $seed; done
done > stories
test "$(cksum < stories)" = "3453786238 163372"

# A seed keeps its riddle and its working. On the way, hard seeds 1302 and 1309 pass over a story
# whose first share can't be drawn as boxes.
for level in easy medium hard; do
  for seed in $(seq 1300 1399); do "$PROGRAM" --level $level --seed $seed --text --key /dev/stdout; done
done | cksum > sum
test "$(cat sum)" = "986780911 743779"

# The shell sends a page to the story file.
printf 'herder Al\nAl gives Bo 3\n' > own
cp own before
for options in "" "--out story --key /dev/stdout"; do
  status=0
  "$PROGRAM" --story own $options >> own 2> error || status=$?
  cmp before own
  test $status = 1
  grep -q "would be replaced by a page" error
done

# These stories have the most starts to try. All of the first's fit, and the key can undo none of
# the second's, however many boxes it tries.
opening="herder Al\nherder Bo\nherder Cy\nAl gives Di 1"
gifts="Bo gives Di 1\nCy gives Di 1\nAl gives Di 1\nBo gives Di 1\nCy gives Di 1"
printf "$opening\nAl gives Di 1\n$gifts" > own
timeout 5 "$PROGRAM" --story own --level hard --out story --key key
printf "$opening\nBo takes 1/2 of Al's original\n$gifts" > own
status=0
timeout 5 "$PROGRAM" --story own --level hard 2> error || status=$?
test $status = 1
grep -q "can't be worked backward" error
