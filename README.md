# Sharing Out the Herd

Makes riddles in which fractions, gifts and borrowed animals pass through several hands, and the
original herd has to be worked out. The story is one page of SVG. The key is another, and undoes
the story one event at a time, with bar diagrams.

    stet build -o tmp/herd
    tmp/herd --out story.svg --key key.svg     # a new riddle, with its key
    tmp/herd --level hard --seed 9 > story.svg # the same level and seed give the same riddle
    tmp/herd --level easy --animal goat --text # plain text
    tmp/herd --paper letter > story.svg        # US Letter, and not A4
    tmp/herd --story own.txt --key key.svg > story.svg  # your own people and events

| Level | Events | Herders | What's new |
|-|-|-|-|
| easy | 3 or 4 | 1 or 2 | unit fractions, gifts, a loan or a doubling |
| medium (the default) | 5 | 1 or 2 | other fractions, later shares of the original herd, and final facts such as a total or "twice as many" |
| hard | 7 | 2 or 3 | a longer mix of those, always with a loan and a doubling |

The animals are camel, goat, sheep and llama. Each page's footer gives its level and seed, so a lost
key can be made again from those, the animal and any story file. The exit code is 2 for a wrong
option, and 1 if a file can't be saved or a story is refused.

`--paper` takes `a4`, which is 794 by 1123 dots, or `letter`, which is 816 by 1056. It sets the size
of both pages, and does nothing with `--text`. The bars can be read in black and white.

The pages are laid out for Helvetica, Arial or Liberation Sans. A viewer that has none of those may
use a wider typeface, and then some lines can touch.

## Your own story
With `--story FILE`, you write the events, and the program finds the numbers, chooses the final facts
unless you list them, and makes both pages. The file is UTF-8, with one item to a line. This one has
every form:

    herder Omar 17
    herder Zoë
    Omar borrows 1
    Lucy takes 1/3 of Omar's original
    Omar repays
    Omar gives Zoë 7
    Zoë doubles Omar
    Lucy takes 2/5 of Zoë's remainder and 2 more
    tell Zoë
    tell total

- One to three herders come first, each with or without a start. One to seven events follow, and then
  any `tell` lines, which don't count as events.
- Any other name is a visitor, who only receives gifts and shares. There are six people at most, and
  nobody gives to themselves.
- A name has 2 to 10 letters, plain or accented (À to ÿ), and begins with a capital. No two share an
  initial. É and E are different initials. A letter and a separate accent that make one of these letters
  are read and printed as that letter.
- A no-break space is read as a space.
- A fraction is between 0 and 1, in lowest terms, with a denominator up to 12. Either kind of share
  may have "and N more". Gifts and extras are 1 to 72.
- A loan is of 1 or 2, and the next event is a share of the borrower's herd. It's repaid before any
  other loan, and before the end.

Starting herds fit if:
1. They include those given. Each is at least 6, and no herder ever passes the level's 40, 60 or 72.
2. Every fraction comes out whole, nobody gives more than they have, and every fraction or doubling
   moves at least one animal.
3. Each loan is needed: without it, the next share wouldn't come out whole.
4. The story can be worked backward, as below.

If several starts fit, consecutive seeds give every one, in a shuffled order, before any repeats. So a
class can have one story with different answers.

A story that's refused gets no page. The message names the line that's wrong, or says "no starting
herds fit" if none passes 1 to 3, or "can't be worked backward" and why.

### Choosing the ending
With `tell` lines, the final facts are the ones that you list, in that order, at any level and for
every seed. The key quotes them in that order too. The lines never change which start a seed gives.

| Line | Final fact |
|-|-|
| `tell Zoë` | "Zoë has 28 goats." or "Zoë has no goats left." |
| `tell total` | "Together, Omar and Zoë have 36 goats." Visitors' animals aren't counted. |

- A line has one herder's name, or `total` if there's more than one herder. A visitor can't be told.
- No fact is listed twice, and no herder or event comes after a `tell` line.
- List at least as many facts as there are herders, or the story is refused, since a final herd would
  be left open. List every herder to leave nothing to work out, or the total in place of one of them
  to have pupils find that herd first. You may also list every herder and the total.

Without these lines, the final facts are plain counts on the easy level, or with one herder. Otherwise
the seed picks them, and a final herd has to be worked out.

### What can be worked backward
The final facts only tell the herders' herds, so no other start may lead to the same ones. If visitors
take 1/2, 1/3 and 1/6 of an original herd, it ends empty whatever its size, and the story is refused.

The key can undo gifts, doublings, loans, shares of what remains, and a share of a herd that nothing
has yet been given to or taken from. A share of an original herd that has since changed is harder. The
key draws that herd as equal boxes, and these limits apply to such later shares:
- It's the herd of the herder who's listed first, and a visitor takes the share.
- All such shares count a loan of the same size, or none of them does.
- The herd is at most 24 boxes. Later shares of a fifth and a seventh would need 35.
- No box or animal is cut at any step, so the herd has to fill its boxes evenly.
- A step can't take more boxes, or more loose animals, off a bar than it shows. That can rule out a
  story in which the first herder receives many animals, or gives another herder a share of what
  remains, before such a share.

If a visitor also took a share of that herd while it was untouched, it's drawn in the same boxes where
the limits allow, so the 17 camels have 18. Otherwise it's undone like a share of what remains, so the
41 camels have 21. Either way, the key then uses the fewest boxes.

## What's proved
Of a riddle's numbers (src/riddle.stet):
- The events and the final facts allow exactly one starting herd for each herder. That covers every
  herd that a 64-bit number can count, and not just those that the search tries.
- No animal is created or lost.
- Working backward finds each herder's true herd at every stage.

Of a teacher's story, once its file has been read (src/fitting.stet):
- The riddle has the story's events, in order, and as many herders. Any start that's given is the
  answer.
- Each herder starts with at least 6 animals, and never passes the level's limit.
- If the story lists final facts, the riddle has just those, in order. That they're true is checked for
  every riddle, as below.
- Every start is tried before a story is refused for its numbers. Judging each start is only tested, so
  it isn't proved that a story is refused only if no start fits.

Of the story's sentences (src/wording.stet):
- There's one for each event, in order, and one for each final fact.
- A share's sentence names the taker and the giver, and says right after the fraction whether it's
  of the original herd or of what remains.
- If a share or a doubling counts borrowed animals, its sentence says so.

Of the key (src/key.stet):
- It undoes every event once, from the last to the first, and each step quotes its own event.
- In each of those steps, what a herder's bars put back or take off leads from the true herd after
  the event to the true herd before it.
- Its table has a column for everyone who ever has an animal, apart from the trader, with that
  person's true herd at every stage. The numbers under "On loan" are true, and the last column is
  always the total at the start.

These proofs stop before anything is laid out as SVG or as text. They also leave out the numbers in the
sentences, and the answer at the top of the key. They're about the riddles that get made, and don't say
that the search finds one, or that the program never panics.

## What's checked for every riddle
Every riddle, a teacher's too, is played forward and then worked backward. It gets no pages unless:
- Every fraction comes out whole, and nobody gives more than they have.
- Only herders give or borrow, and every borrowed animal is returned.
- The final facts are true, and working backward from them leads to one start.

It's proved that no riddle gets past this check without those holding.

## What's only tested
- That the search finds a riddle, and that no riddle reveals a spare fact unless a teacher lists it.
- That each loan is needed, and is of 1 or 2 animals.
- That herds stay within the level's limit in the program's own stories.
- The reading of a story file, its names on the pages, the refusals and their reasons, that every
  fraction or doubling moves an animal, and that consecutive seeds give every start.
- That `tell` lines don't change a seed's start, and that as many facts as herders are always enough.
- That the key uses the fewest boxes.
- That a seed gives the riddle and the working that it gave before, for a hundred seeds of each level.
- The rest of the story's words, such as its fractions, counts and final facts. So it's only tested
  that the riddle a pupil reads is the one that's proved to have one answer.
- The answer at the top of the key, the key's sentences, and the labels of its bars and table rows.
- How a bar is cut into parts, and the bars of "Start from the end" and "Measure a box".
- The drawings, which are read back from the SVG: each cell's width, number and fill, and who stands
  at each end of an arrow.
- That each cell's number is in it, right below it, or in one label for a row of equal cells.
- That a sketch has any loan and any extra that its sentence has.
- That the kinds of cell differ in gray, and that their numbers are clear (src/gray.tests). The grays
  are worked out from the SVG's colors.
- That no sum or amount in the key's working is cut across two lines.
- That the paper changes no word or number, and that the story keeps its type sizes on both.
- That text stays on the page and clear of other text, on both papers. This goes by the program's own
  estimate of a line's width, and no test looks at a page in a viewer or prints one.
- The options, the exit codes, the saving of files, and that neither page replaces the other or the
  story file.

The scripts in test/ need python3. solve_pages.py reads some 450 printed stories, and solves each
from its words by algebra. It then checks the key's answer, quotations, sentences and table against
that solution, and that `--text` and Letter say the same as the A4 pages. A sentence that it can't
account for fails, so new wording needs a new pattern there.

own_stories.py makes up 600 story files, and tries every start of each in a slow model of rules 1 to
4. The program has to give the model's starts and boxes, or its refusal, and its pages are solved in the
same way. Each story that fits is then run again with `tell` lines, which may change only its final facts.
