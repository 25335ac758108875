# Sharing Out the Herd

This program makes story problems for a teacher whose class is learning to work backward. In each
riddle, fractions, gifts and borrowed animals pass through several hands, and the pupil has to work
out the original herd. The story is one page of SVG. The key is another, and undoes the story one
event at a time, with bar diagrams.

## Making a riddle
Build the program, and save a new riddle with its key:

    stet build -o tmp/herd
    tmp/herd --out tmp/story.svg --key tmp/key.svg

You can open both pages in a browser and print them. Without `--out`, the story goes to standard
output, and without `--key`, no key is made. The same level and seed always give the same riddle, and
`--text` writes plain text in place of SVG. So this command:

    tmp/herd --level easy --seed 1 --text

always prints this riddle, whose answer is 18:

    Bashir and the Borrowed Goat

    Bashir keeps a herd of goats. Yara and Nadia come to visit, bringing no goats.

    1. Yara takes one third of Bashir's original herd, and then 1 more from Bashir.
    2. To make the next division work, Bashir borrows 1 goat from a trader.
    3. Nadia takes one quarter of what remains in Bashir's herd, counting the borrowed goat.
    4. Bashir returns the borrowed goat to the trader.

    At the end:
    - Bashir has 8 goats.

    How many goats were in Bashir's original herd?

    An "original herd" is that person's herd at the very start. "What remains" is all that's in the herd at that moment.

    Sharing Out the Herd: level easy, seed 1

A riddle asks for the starting herd of each of its herders. Each starts with at least 6 animals, and a
loan, of 1 or 2, is only made when the next division needs it. `--level` chooses how hard the riddle is:

| Level | Events | Herders | Largest herd | What it adds |
|-|-|-|-|-|
| easy | 3 or 4 | 1 or 2 | 40 | unit fractions, gifts, a loan or a doubling |
| medium (the default) | 5 | 1 or 2 | 60 | other fractions, later shares of the original herd, and final facts such as a total or "twice as many" |
| hard | 7 | 2 or 3 | 72 | a longer mix of those, always with a loan and a doubling |

`--animal` takes camel, goat, sheep or llama. If you leave it out, the seed chooses one. Each page's
footer gives its level and seed, so a lost key can be made again from those, the animal and any story
file. The exit code is 2 for a wrong option, and 1 if a file can't be saved or a story is refused.

`--paper` takes `a4`, which is 794 by 1123 dots, or `letter`, which is 816 by 1056. It sets the size
of both pages, and does nothing with `--text`. The bars can be read in black and white.

The pages are laid out for Helvetica, Arial or Liberation Sans. A viewer that has none of those may
use a wider typeface, and then some lines can touch.

## Your own story
With `--story FILE`, you write the events, and the program finds the numbers, chooses the final facts
unless you list them, and makes both pages. The file is UTF-8, with one item to a line. These commands
write one that has every form, and make its pages:

    cat > tmp/own.txt <<'END'
    herder Omar 17
    herder Zoë
    Omar borrows 1
    Lucy takes 1/3 of Omar's original
    Omar repays
    Omar gives Zoë 7
    Zoë doubles Omar
    Lucy takes 2/5 of Zoë's remainder and 2 more
    tell Zoë
    tell total
    END
    tmp/herd --story tmp/own.txt --out tmp/own-story.svg --key tmp/own-key.svg

A story file has to keep these rules:
- One to three herders come first, each with or without a start. One to seven events follow, and then
  any `tell` lines, which don't count as events.
- Any other name is a visitor, who only receives gifts and shares. There are six people at most, and
  nobody gives to themselves.
- A name has 2 to 10 letters, plain or accented (À to ÿ), and begins with a capital. No two share an
  initial. É and E are different initials. A letter and a separate accent that make one of these letters
  are read and printed as that letter.
- A no-break space is read as a space.
- A fraction is between 0 and 1, in lowest terms, with a denominator up to 12. Either kind of share
  may have "and N more". Gifts and extras are 1 to 72.
- A loan is of 1 or 2, and the next event is a share of the borrower's herd. It's repaid before any
  other loan, and before the end.

Starting herds fit if:
1. They include those given. Each is at least 6, and no herder ever passes the level's 40, 60 or 72.
2. Every fraction comes out whole, nobody gives more than they have, and every fraction or doubling
   moves at least one animal.
3. Each loan is needed: without it, the next share wouldn't come out whole.
4. The story can be worked backward, as below.

If several starts fit, consecutive seeds give every one, in a shuffled order, before any repeats. So a
class can have one story with different answers.

A story that's refused gets no page. The message names the line that's wrong, or says "no starting
herds fit" if none passes 1 to 3, or "can't be worked backward" and why.

### Choosing the ending
With `tell` lines, the final facts are the ones that you list, in that order, at any level and for
every seed. The key quotes them in that order too. The lines never change which start a seed gives.

| Line | Final fact |
|-|-|
| `tell Zoë` | "Zoë has 28 goats." or "Zoë has no goats left." |
| `tell total` | "Together, Omar and Zoë have 36 goats." Visitors' animals aren't counted. |

- A line has one herder's name, or `total` if there's more than one herder. A visitor can't be told.
- No fact is listed twice, and no herder or event comes after a `tell` line.
- List at least as many facts as there are herders, or the story is refused, since a final herd would
  be left open. List every herder to leave nothing to work out, or the total in place of one of them
  to have pupils find that herd first. You may also list every herder and the total.

Without these lines, the final facts are plain counts on the easy level, or with one herder. Otherwise
the seed picks them, and a final herd has to be worked out.

### What can be worked backward
The final facts only tell the herders' herds, so no other start may lead to the same ones. If visitors
take 1/2, 1/3 and 1/6 of an original herd, it ends empty whatever its size, and the story is refused.

The key can undo gifts, doublings, loans, shares of what remains, and a share of a herd that nothing
has yet been given to or taken from. A share of an original herd that has since changed is harder. The
key draws that herd as equal boxes, and these limits apply to such later shares:
- It's the herd of the herder who's listed first, and a visitor takes the share.
- All such shares count a loan of the same size, or none of them does.
- The herd is at most 24 boxes. Later shares of a fifth and a seventh would need 35.
- No box or animal is cut at any step, so the herd has to fill its boxes evenly.
- A step can't take more boxes, or more loose animals, off a bar than it shows. That can rule out a
  story in which the first herder receives many animals, or gives another herder a share of what
  remains, before such a share.

If a visitor also took a share of that herd while it was untouched, it's drawn in the same boxes where
the limits allow, so the 17 camels have 18. Otherwise it's undone like a share of what remains, so the
41 camels have 21. Either way, the key then uses the fewest boxes.

## What's proved
These things are proved of a riddle's numbers (src/riddle.stet):
- The events and the final facts allow exactly one starting herd for each herder. That covers every
  herd that a 64-bit number can count, and not just those that the search tries.
- No animal is created or lost.
- Working backward finds each herder's true herd at every stage.

These are proved of a teacher's story, once its file has been read (src/fitting.stet):
- The riddle has the story's events, in order, and as many herders. Any start that's given is the
  answer.
- Each herder starts with at least 6 animals, and never passes the level's limit.
- If the story lists final facts, the riddle has just those, in order. That they're true is checked for
  every riddle, as below.
- Every start is tried before a story is refused for its numbers. Judging each start is only tested, so
  it isn't proved that a story is refused only if no start fits.

These are proved of the story's sentences (src/wording.stet):
- There's one for each event, in order, and one for each final fact.
- A share's sentence names the taker and the giver, and says right after the fraction whether it's
  of the original herd or of what remains.
- If a share or a doubling counts borrowed animals, its sentence says so.

These are proved of the key (src/key.stet, src/undoing.stet and src/check_table.stet):
- It undoes every event once, from the last to the first, and each step quotes its own event.
- In each of those steps, what a herder's bars put back or take off leads from the true herd after
  the event to the true herd before it.
- Its table has a column for everyone who ever has an animal, apart from the trader, with that
  person's true herd at every stage. The numbers under "On loan" are true, and the last column is
  always the total at the start.

These proofs stop before anything is laid out as SVG or as text. They also leave out the numbers in the
sentences, and the answer at the top of the key. They're about the riddles that get made, and don't say
that the search finds one, or that the program never panics.

## What's checked for every riddle
Every riddle, a teacher's too, is played forward and then worked backward. It gets no pages unless:
- Every fraction comes out whole, and nobody gives more than they have.
- Only herders give or borrow, and every borrowed animal is returned.
- The final facts are true, and working backward from them leads to one start.

It's proved that no riddle gets past this check without those holding.

## What's only tested
- **Making a riddle.** Tests check that the search finds a riddle, that its herds stay within the
  level's limit, and that it reveals no spare fact unless a teacher lists one. They check that each
  loan is needed and is of 1 or 2 animals, and that a hundred seeds of each level keep their riddles
  and their workings.
- **A teacher's story.** Reading the file, putting its names on the pages, and giving the right reason
  for a refusal are only tested. So are the rules that every fraction or doubling moves an animal, that
  consecutive seeds give every start, that `tell` lines don't change a seed's start, and that as many
  facts as herders are always enough.
- **The words.** The story's fractions, counts, final facts and other words are only tested, so it isn't
  proved that the riddle a pupil reads is the one that has one answer. The same goes for the answer at
  the top of the key, its sentences, and the labels of its bars and table rows.
- **The bars and sketches.** Tests check that the key uses the fewest boxes, how a bar is cut into parts,
  and the bars of "Start from the end" and "Measure a box". They read the SVG back for each cell's
  width, fill and number, and where that number goes, and for each sketch's people, loan and extra.
  They work out from its colors that the kinds of cell differ in gray, and that their numbers are clear.
- **The layout.** Tests check that text stays on the page and clear of other text, and that no sum or
  amount in the key's working is cut across two lines. Both papers have to show the same words and
  numbers, with the story at its full type sizes. This goes by the program's own estimate of a line's
  width, and no test looks at a page in a viewer or prints one.
- **The command.** The options, the exit codes and the saving of files are only tested, as is the rule
  that neither page replaces the other or the story file.

`stet prove` proves the claims, and `stet test --scripts` runs the tests. Each module's tests are beside
it in src/, and those of the whole command are in src/command/.

The scripts in test/ need python3. solve_pages.py reads some 450 printed stories, and solves each
from its words by algebra. It then checks the key's answer, quotations, sentences and table against
that solution, and that `--text` and Letter say the same as the A4 pages. A sentence that it can't
account for fails, so new wording needs a new pattern there.

own_stories.py makes up 600 story files, and tries every start of each in a slow model of rules 1 to
4. The program has to give the model's starts and boxes, or its refusal, and its pages are solved in the
same way. Each story that fits is then run again with `tell` lines, which may change only its final facts.
