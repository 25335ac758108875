# Notes

## Open questions
- The spec asks for "exactly one starting herd", but doubling a neighbor's herd needs two herds. So
  a riddle has one to three herders, it asks for every starting herd, and each has just one answer.
- The spec doesn't say whether a borrowed animal is part of "the original herd". Here it is while
  the loan lasts, as in the old riddle of the 17 camels, and the sentence says so each time.
- Should the key work in black and white? Only color tells what "is put back" from what "stays in
  the herd", and the two are nearly the same gray. A darker fill or a pattern would part them.
- Should the pages fit US Letter? They're A4, and Chromium prints each on two sheets of Letter.
- Should the pages allow for wider typefaces? They're laid out for Helvetica, Arial or Liberation
  Sans. A viewer with none of those may use DejaVu Sans, and then some of the key's lines touch each
  other or the bars. Leaving more room would make long keys shrink further.

## Rules that must always hold
1. No animal is ever split. Every fraction comes out whole, and nobody gives more than they have.
2. No animal is created or lost. Each one that leaves a herd arrives in another.
3. Every borrowed animal is returned before the story ends, by the one who borrowed it.
4. The story and its final facts allow exactly one starting herd for each herder.
5. Each fraction says plainly whether it's of the original herd or of what remains.
6. The key undoes the events one at a time, last to first, and all of its numbers are true.

## Other rules
- "What remains" is all that's in the herd at that moment, including animals that it has received.
  A share of a herd that nothing has touched yet is called a share of the original herd.
- Visitors arrive with no animals, and never give or borrow any. A total at the end counts only the
  herders.
- A loan is of one or two animals, and is only made when the next division needs it.
- A riddle reveals one final fact for each herder. On the easy level, or with one herder, they're
  plain counts. Otherwise at least one final herd has to be worked out.
- A herder starts with at least 6 animals, and never has more than 40, 60 or 72, by level.
- In the key, a share of the original herd that can't be undone with plain numbers is drawn as equal
  boxes, at most 24 to the herd, and they're measured last. No box or animal is ever cut.
- A key that's too long for its page is shrunk to fit.
- The animal that's chosen doesn't change the people or the numbers.
- `--out` and `--key` replace existing files. If both pages are sent to one file, even by the
  shell's `>`, it gets the story, and the command fails. But without `--out`, a `--key` that's a
  link to where the story is printed, such as /dev/stdout, prints the key after the story.
