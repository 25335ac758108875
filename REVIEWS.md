# Reviews

## 2027-01-09, of fa4d8da
One bug: some stories that can be worked backward are refused. I saw no wrong riddle or key, and no
panic.

### Bug: a story that opens with a share of an untouched herd can be wrongly refused
This is the riddle of the 41 camels, run with `--story own.txt --seed 1 --text`:

    herder Omar 41
    Omar borrows 1
    Ali takes 1/2 of Omar's original
    Bilal takes 1/3 of Omar's original
    Karim takes 1/7 of Omar's original
    Omar repays

**What it did.** It made no page, exited with 1, and said "the story can't be worked backward: with a
herd of 41 for Omar, the key would need 42 equal boxes, and it draws at most 24".

**The right answer** is both pages, with a start of 41. NOTES.md's rule 11 refuses a story only if no
start fits. README.md says that the key can undo a share of a herd that nothing has yet been given to
or taken from, as Ali's is, and sets its limits on boxes for the later shares. Those are a third and a
seventh, so 21 boxes are enough, and no box or animal is cut:
- Omar has 1 before he repays. With Karim's 3 boxes and Bilal's 7, he had 10 boxes + 1.
- That's the half that Ali left, so he had 20 boxes + 2.
- It was drawn as 21 boxes, so a box holds 2. That's 42, or 41 without the loan.

It takes no new method. The key already draws 21 boxes, and undoes the half in that way, for this story:

    herder Omar 42
    Omar gives Lucy 2
    Ali takes 1/2 of Omar's remainder
    Bilal takes 1/3 of Omar's original
    Karim takes 1/7 of Omar's original

A shorter case is refused with "would need 30 equal boxes", though 10 boxes of 3 will do:

    herder Omar 30
    Ali takes 2/3 of Omar's original
    Bilal takes 1/10 of Omar's original

With one herder and just two visitors' shares of the original herd, 373 pairs of fractions have a start
that fits on the hard level, by README.md's limits. The program refuses 75 of them. The slow model in
test/own_stories.py refuses them too. (A fifth and then a seventh, README.md's example, does need 35.)

### For the owner to decide
1. **A doubling during a loan doesn't say that it counts the borrowed animals,** though a share always
   does. Take `herder Omar 10`, `herder Zoë 20`, `Omar borrows 2`, `Lucy takes 2/3 of Omar's remainder`,
   `Zoë doubles Omar`, `Omar repays`. It ends with 6 and 16. A pupil who reads "as many as Omar already
   has" as his own animals gets 13 and 19, with every step whole, and the key says 10 and 20. Only a
   teacher's story can have this.
2. **Too few `tell` lines are refused** (NOTES.md's open question). That's so even where there's one
   answer, as with `tell total` alone when both herds end empty. The message says what to add.
3. **Text that looks right can be refused with a puzzling reason.** If ë is stored as e and a separate
   accent, the message is "Zoë isn't a name". A pasted no-break space after `Omar gives Lucy 3` gets "a
   gift has to be a whole number from 1 to 72".
4. **The answers can end up in the pupils' file, with exit 0.** NOTES.md lets `--key` be a link to where
   the story is printed. So if key.svg is a link to story.svg, `--key key.svg > story.svg` leaves both
   pages in one file, which isn't valid SVG. With `--key /dev/stderr > a 2> a`, only the key is left.
5. **The key's limits, which README.md lists, refuse ordinary stories.** `Omar gives Zoë 3` and then
   `Lucy takes 1/3 of Zoë's original` works only if Zoë's `herder` line is first. The message says why.

### What I tried
- 8,000 new made-up stories against the slow model, with `tell` lines where they fit. I also ran them
  against README.md's limits as written, which showed the bug in three.
- 3,000 of the program's own riddles, with seeds from the whole range, solved again from their words.
- 1,600 pages with wide and accented names, on both papers, measured in Chromium with Liberation Sans. No
  text ran off, or into other text. The smallest key was at 70%. I looked at one crowded pair of pages.
- Some 40 odd story files: a byte order mark, other encodings and line ends, huge and signed numbers,
  markup in a name, a herder called Total, a story twice over, and herds that end empty.
- Some 40 ways to read and save: links, pipes, redirections, missing folders and a full disk.
- Three unknown starts on the hard level took 0.1 s, and 0.2 s after five million blank lines.

## 2027-01-09, a second review, of ccab00c
No new bug. The one above is still open: the 41 camels are still refused. I looked where that review
didn't, at printing, the drawn bars, the reasons for refusals, whole rounds of seeds and older pages.

### For the owner to decide
1. **A small herd's bar is hard to read beside a large one's.** Take `herder Omar 12`, `herder Zoë 60`,
   `Zoë takes 7/12 of Omar's original`, with `--level hard --seed 1`. In the key, Omar's twelve cells are
   too narrow for their numbers, so a row of 1s goes under the bar, and half of them lie past its end.
   A box or unit that narrow gets no number or "?" at all. The captions and sums are right. A number
   was over 10 dots from its cell in 16 of 7,185 teachers' keys.
2. **A short, ordinary story is refused, with a reason that's hard to act on.** Take `herder Omar`,
   `herder Zoë`, `Zoë takes 1/2 of Omar's original`, `Lucy takes 1/3 of Omar's original`. The message is
   that the key "would have to cut a box or an animal, or take more boxes or more loose animals off a bar
   than it shows". It names no event, and suggests that another herd might do, but none does. This is
   README.md's last limit, though its example is a share of what remains.
3. **A sketch leaves out the loan if the share has an extra.** After `herder Omar 17` and
   `Omar borrows 1`, `Lucy takes 1/3 of Omar's original and 2 more` is drawn as "1/3 of the original" and
   "and 2 more", without the usual "counting the loan". The sentence beside it does say so.
4. **A new story can be left beside an old key.** If the key can't be saved, the exit code is 1, but the
   story has already been replaced. Two runs at once to the same two files left a story with the other
   run's key 86 times in 200. The footers' seeds show it.

### What I tried
- Printing both pages of a hard riddle to PDF in Chromium, on A4 and on Letter, with four settings of
  the margins. Each took one sheet. I looked at two keys in gray, and used no real printer.
- 10,891 stories built from a known answer, with herds up to 72. In the 7,185 that got pages, I read back
  55,306 bars, and checked their cells' widths and numbers against their captions and the true herds.
  By algebra, each of those stories has one answer, and "other starting herds would end the same way"
  was true all 51 times that it was said.
- 1,000 of those pages in Chromium, for words that run into a bar or a figure. None did.
- Whole rounds of seeds, ending at the largest, for 138 stories with two or three unknown starts. The
  57,323 seeds gave each of the slow model's starts once, and the same ones with `tell` lines.
- The program as it was before `tell` lines (12e154e), on 3,600 of its own riddles and 2,714 stories.
  Every page and refusal was the same.
- 36,000 of its own riddles on Letter. None failed, took over 0.05 s, or had its story shrunk. Both
  pages were made again from the footer's seed for 200 random ones.
- README.md's story cut short at every byte, the program piped into itself, hard and dangling links, a
  closed output, odd file names and repeated options. A private key file stays private when it's replaced.
