# Reviews

## 2027-01-09, of fa4d8da
One bug: some stories that can be worked backward are refused. I saw no wrong riddle or key, and no
panic.

### Bug: a story that opens with a share of an untouched herd can be wrongly refused
This is the riddle of the 41 camels, run with `--story own.txt --seed 1 --text`:

    herder Omar 41
    Omar borrows 1
    Ali takes 1/2 of Omar's original
    Bilal takes 1/3 of Omar's original
    Karim takes 1/7 of Omar's original
    Omar repays

**What it did.** It made no page, exited with 1, and said "the story can't be worked backward: with a
herd of 41 for Omar, the key would need 42 equal boxes, and it draws at most 24".

**The right answer** is both pages, with a start of 41. NOTES.md's rule 11 refuses a story only if no
start fits. README.md says that the key can undo a share of a herd that nothing has yet been given to
or taken from, as Ali's is, and sets its limits on boxes for the later shares. Those are a third and a
seventh, so 21 boxes are enough, and no box or animal is cut:
- Omar has 1 before he repays. With Karim's 3 boxes and Bilal's 7, he had 10 boxes + 1.
- That's the half that Ali left, so he had 20 boxes + 2.
- It was drawn as 21 boxes, so a box holds 2. That's 42, or 41 without the loan.

It takes no new method. The key already draws 21 boxes, and undoes the half in that way, for this story:

    herder Omar 42
    Omar gives Lucy 2
    Ali takes 1/2 of Omar's remainder
    Bilal takes 1/3 of Omar's original
    Karim takes 1/7 of Omar's original

A shorter case is refused with "would need 30 equal boxes", though 10 boxes of 3 will do:

    herder Omar 30
    Ali takes 2/3 of Omar's original
    Bilal takes 1/10 of Omar's original

With one herder and just two visitors' shares of the original herd, 373 pairs of fractions have a start
that fits on the hard level, by README.md's limits. The program refuses 75 of them. The slow model in
test/own_stories.py refuses them too. (A fifth and then a seventh, README.md's example, does need 35.)

### For the owner to decide
1. **A doubling during a loan doesn't say that it counts the borrowed animals,** though a share always
   does. Take `herder Omar 10`, `herder Zoë 20`, `Omar borrows 2`, `Lucy takes 2/3 of Omar's remainder`,
   `Zoë doubles Omar`, `Omar repays`. It ends with 6 and 16. A pupil who reads "as many as Omar already
   has" as his own animals gets 13 and 19, with every step whole, and the key says 10 and 20. Only a
   teacher's story can have this.
2. **Too few `tell` lines are refused** (NOTES.md's open question). That's so even where there's one
   answer, as with `tell total` alone when both herds end empty. The message says what to add.
3. **Text that looks right can be refused with a puzzling reason.** If ë is stored as e and a separate
   accent, the message is "Zoë isn't a name". A pasted no-break space after `Omar gives Lucy 3` gets "a
   gift has to be a whole number from 1 to 72".
4. **The answers can end up in the pupils' file, with exit 0.** NOTES.md lets `--key` be a link to where
   the story is printed. So if key.svg is a link to story.svg, `--key key.svg > story.svg` leaves both
   pages in one file, which isn't valid SVG. With `--key /dev/stderr > a 2> a`, only the key is left.
5. **The key's limits, which README.md lists, refuse ordinary stories.** `Omar gives Zoë 3` and then
   `Lucy takes 1/3 of Zoë's original` works only if Zoë's `herder` line is first. The message says why.

### What I tried
- 8,000 new made-up stories against the slow model, with `tell` lines where they fit. I also ran them
  against README.md's limits as written, which showed the bug in three.
- 3,000 of the program's own riddles, with seeds from the whole range, solved again from their words.
- 1,600 pages with wide and accented names, on both papers, measured in Chromium with Liberation Sans. No
  text ran off, or into other text. The smallest key was at 70%. I looked at one crowded pair of pages.
- Some 40 odd story files: a byte order mark, other encodings and line ends, huge and signed numbers,
  markup in a name, a herder called Total, a story twice over, and herds that end empty.
- Some 40 ways to read and save: links, pipes, redirections, missing folders and a full disk.
- Three unknown starts on the hard level took 0.1 s, and 0.2 s after five million blank lines.
