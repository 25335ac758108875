# Notes

## Open questions
None.

## Rules that must always hold
1. No animal is ever split. Every fraction comes out whole, and nobody gives more than they have.
2. No animal is created or lost. Each one that leaves a herd arrives in another.
3. Every borrowed animal is returned before the story ends, by the one who borrowed it.
4. The story and its final facts allow exactly one starting herd for each herder.
5. Each fraction says plainly whether it's of the original herd or of what remains.
6. The key undoes the events one at a time, last to first, and all of its numbers are true.
7. What each cell of a bar means can be seen without color.
8. The paper never changes a word or a number, and nothing runs off the page or into other text on
   either paper.
9. No sum in the key's working is cut across two lines.
10. The pages of a teacher's story tell the teacher's people and events, in order, and any start
    that's given is the answer.
11. A teacher's story is refused for its numbers only if no start fits README.md's rules.
12. Each fact that a teacher lists is told, in order, and is true.
13. `tell` lines never change which start a seed gives.
14. Wherever a share or a doubling counts borrowed animals, its sentence and its sketch say so.
15. Without `--story`, a level and a seed always give the same riddle and the same working.

Rules 1 to 9 and 14 hold for a teacher's story too.

## Other rules
- A riddle asks for the starting herd of each of its one to three herders.
- While a loan lasts, a borrowed animal counts in a share of the borrower's herd, even of the original
  herd, and in a doubling of that herd.
- "What remains" is all that's in the herd at that moment, including animals that it has received.
  A share of a herd that nothing has touched yet is called a share of the original herd.
- Visitors arrive with no animals, and never give or borrow any. A total at the end counts only the
  herders.
- A loan is of one or two animals, and is only made when the next division needs it.
- Unless a teacher lists the final facts, a riddle reveals one for each herder. On the easy level, or
  with one herder, they're plain counts. Otherwise at least one final herd has to be worked out. A
  herd that ends empty is simply told, unless they all do.
- If a teacher lists every herder and the total too, the key quotes them all, and has no final herd
  to work out. If the herd that's left to work out is empty, it's still called 1 unit, but has no bar.
- A herder starts with at least 6 animals, and never has more than 40, 60 or 72, by level. That
  counts borrowed animals. A visitor may have more.
- In the key, a share of the original herd that can't be undone with plain numbers is drawn as equal
  boxes, at most 24 to the herd, and they're measured last. No box or animal is ever cut.
- If the program's own riddle has boxes, every visitor's share of that original herd that counts the
  same loan is drawn in them. Only a teacher's story gets a working like the 41 camels'.
- A cell that stays has its herder's light tint, one that's put back is dark with a white number, and
  one that's taken off is white with a dashed outline. A box or unit is striped, around its number.
- A number that's too wide for its cell goes right below it. If its neighbors would push it out from
  under the cell, the equal cells get a bracket and one label, such as "12 parts of 1" or "12 parts of
  (1 box + 1)". A box that isn't measured yet has no number, and its "?" is left out if it doesn't fit.
- In the key's working, an amount such as "1 unit + 27" or "18 equal boxes" stays on one line too.
- On either paper, what's on a page is centered from side to side. A key that's too long for its page
  is shrunk to fit. The story's working space takes the room that's left, or is left out, along with
  the hint in it, if that's under 80 dots. Many hard stories have none on Letter. The story keeps its
  type sizes, unless it's a teacher's and is too long even without that space.
- Long names move the people in the banner, and the columns of the key's table, further apart. If
  there's no room for that, the names take turns on two lines.
- The animal that's chosen doesn't change the people or the numbers.
- `--out` and `--key` replace existing files. If both pages are sent to one file, even by the
  shell's `>`, it gets the story, and the command fails. But without `--out`, a `--key` that's a
  link to where the story is printed, such as /dev/stdout, prints the key after the story.
- A story file is read from the top, and the first line that can't follow those above it is reported.
  So a second loan, or a wrong event after a loan, is reported on its own line, and the message names
  the loan's line too. A loan that's still open at the end, or isn't needed, is reported where it's
  borrowed. A `tell` line is judged by the herders above it.
- A story with fewer `tell` lines than herders is refused on its last `tell` line, even where only
  whole numbers or a total of 0 would rule out other starts.
- A story file has no events if all of its lines are blank or begin with `herder` or `tell`.
- A start that's under 6 or over the level's limit breaks a rule of the numbers, and not of the file.
- A page would replace the story file if `--out`, `--key` or the shell sends it there, by any name.
- The order in which seeds give a story's starts depends on its events, its given starts and the
  level, and not on its names.
