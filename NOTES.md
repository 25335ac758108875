# Notes

## Rules that must always hold
1. No animal is ever split. Every fraction comes out whole, and nobody gives more than they have.
2. No animal is created or lost. Each one that leaves a herd arrives in another, and every borrowed
   one is returned before the story ends, by the one who borrowed it.
3. The story and its final facts allow exactly one starting herd for each herder.
4. Each fraction says plainly whether it's of the original herd or of what remains. Wherever a share
   or a doubling counts borrowed animals, its sentence and its sketch say so.
5. The key undoes the events one at a time, last to first, and all of its numbers are true.
6. What each cell of a bar means can be seen without color.
7. Both papers have the same words and numbers. On either, nothing runs off the page or into other
   text, and no sum or amount in the key's working, such as "1 unit + 27", is cut across two lines.
8. The pages of a teacher's story tell the teacher's people, events and listed facts, in order. Those
   facts are true, and any start that's given is the answer.
9. A teacher's story is refused for its numbers only if no start fits README.md's rules.
10. Which start a seed gives a teacher's story depends on its events, its given starts and the level,
    and never on its names or its `tell` lines.
11. Without `--story`, a level and a seed always give the same riddle and the same working. Teachers
    rely on this to make a lost key again.

Rules 1 to 7 hold for the program's own stories and for a teacher's.

## Other rules

### The story
- While a loan lasts, a borrowed animal counts in a share of the borrower's herd, even of the original
  herd, in a doubling of that herd, and toward the level's limit. That limit doesn't bind a visitor.
- "What remains" is all that's in the herd at that moment, including animals that it has received.
  A share of a herd that nothing has touched yet is called a share of the original herd.
- Visitors arrive with no animals.
- When the program chooses the final facts, it reveals one for each herder. A herd that ends empty is
  simply told, unless they all do.
- The animal that's chosen doesn't change the people or the numbers.

### The key
- If every final herd is told, the key has none to work out, even if it also quotes a total.
  Otherwise it calls one herd 1 unit. If that herd is empty, it has no bar.
- Boxes are measured last, after every event has been undone. In the program's own riddles that have
  boxes, every visitor's share of that original herd that counts the same loan is drawn in them.
- A cell that stays has its herder's light tint, one that's put back is dark with a white number, and
  one that's taken off is white with a dashed outline. A box or unit is striped, around its number.
- A number that's too wide for its cell goes right below it. If its neighbors would push it out from
  under the cell, the equal cells get a bracket and one label, such as "12 parts of 1" or "12 parts of
  (1 box + 1)". A box that isn't measured yet has no number, and its "?" is left out if it doesn't fit.

### The pages
- What's on a page is centered from side to side. A key that's too long for its page is shrunk to fit.
- The story's working space takes the room that's left, or is left out, along with the hint in it, if
  that's under 80 dots. Many hard stories have none on Letter. A story is shrunk only if it's a
  teacher's, and is too long even without that space.
- Long names move the people in the banner, and the columns of the key's table, further apart. If
  there's no room for that, the names take turns on two lines.

### Saving
- `--out` and `--key` replace existing files. But a story is refused if `--out`, `--key` or the shell
  would send a page to the story file, by any name.
- If both pages are sent to one file, even by the shell's `>`, it gets the story, and the command
  fails. But without `--out`, a `--key` that's a link to where the story is printed, such as
  /dev/stdout, prints the key after the story.

### Which refusal a story file gets
- A file has no events if all of its lines are blank or begin with `herder` or `tell`.
- A file is read from the top, and the first line that can't follow those above it is reported. So a
  second loan, or a wrong event after a loan, is reported on its own line, and the message names the
  loan's line too. A loan that's still open at the end, or isn't needed, is reported where it's
  borrowed.
- A `tell` line is judged by the herders above it. Too few of them are reported on the last one, even
  where only whole numbers or a total of 0 would rule out other starts.
- A start that's under 6 or over the level's limit breaks a rule of the numbers, and not of the file.
