# Sharing Out the Herd

Makes riddles in which fractions, gifts and borrowed animals pass through several hands, and the
original herd has to be worked out. The story is one page of SVG. The key is another, and undoes
the story one event at a time, with bar diagrams.

    stet build -o tmp/herd
    tmp/herd --out story.svg --key key.svg     # a new riddle, with its key
    tmp/herd --level hard --seed 9 > story.svg # the same level and seed give the same riddle
    tmp/herd --level easy --animal goat --text # plain text
    tmp/herd --paper letter > story.svg        # US Letter, and not A4

| Level | Events | Herders | What's new |
|-|-|-|-|
| easy | 3 or 4 | 1 or 2 | unit fractions, gifts, a loan or a doubling |
| medium (the default) | 5 | 1 or 2 | other fractions, later shares of the original herd, and final facts such as a total or "twice as many" |
| hard | 7 | 2 or 3 | a longer mix of those, always with a loan and a doubling |

The animals are camel, goat, sheep and llama. Each page's footer gives its level and seed, so a lost
key can be made again from those and the animal. The exit code is 2 for a wrong option, and 1 if a
file can't be saved.

`--paper` takes `a4`, which is 794 by 1123 dots, or `letter`, which is 816 by 1056. It sets the size
of both pages, and does nothing with `--text`. The bars can be read in black and white.

The pages are laid out for Helvetica, Arial or Liberation Sans. A viewer that has none of those may
use a wider typeface, and then some lines can touch.

## What's proved
Of a riddle's numbers (src/riddle.stet):
- The events and the final facts allow exactly one starting herd for each herder. That covers every
  herd that a 64-bit number can count, and not just those that the search tries.
- No animal is created or lost.
- Working backward finds each herder's true herd at every stage.

Of the story's sentences (src/wording.stet):
- There's one for each event, in order, and one for each final fact.
- A share's sentence names the taker and the giver, and says right after the fraction whether it's
  of the original herd or of what remains.

Of the key (src/key.stet):
- It undoes every event once, from the last to the first, and each step quotes its own event.
- In each of those steps, what a herder's bars put back or take off leads from the true herd after
  the event to the true herd before it.
- Its table has a column for everyone who ever has an animal, apart from the trader, with that
  person's true herd at every stage. The numbers under "On loan" are true, and the last column is
  always the total at the start.

These proofs stop before anything is laid out as SVG or as text. They're about the riddles that get
made, and don't say that the search finds one, or that the program never panics.

## What's checked for every riddle
The search only proposes riddles. Each is played forward, and is thrown away unless every fraction
comes out whole, nobody gives more than they have, only herders give or borrow, every borrowed animal
is returned, and the final facts are true. It's proved that no riddle gets past this check without
those holding.

## What's only tested
- That the search finds a riddle, that it reveals no spare fact, and that herds and loans stay within
  their limits.
- That a seed gives the riddle that it gave before, for twelve seeds of each level.
- The rest of the story's words, such as its fractions, counts and final facts. So it's only tested
  that the riddle a pupil reads is the one that's proved to have one answer.
- The answer at the top of the key, the key's sentences, and the labels of its bars and table rows.
- How a bar is cut into parts, and the bars of "Start from the end" and "Measure a box".
- The drawings, which are read back from the SVG: each cell's width, number and fill, and who stands
  at each end of an arrow.
- That the kinds of cell differ in gray, and that their numbers are clear (src/gray.tests). The grays
  are worked out from the SVG's colors.
- That no sum or amount in the key's working is cut across two lines.
- That the paper changes no word or number, and that the story keeps its type sizes on both.
- That text stays on the page and clear of other text, on both papers. This goes by the program's own
  estimate of a line's width, and no test looks at a page in a viewer or prints one.
- The options, the exit codes, the saving of files, and that neither page replaces the other.

The scripts in test/ need python3. solve_pages.py reads some 450 printed stories, and solves each
from its words by algebra. It then checks the key's answer, quotations, sentences and table against
that solution, and that `--text` and Letter say the same as the A4 pages. A sentence that it can't
account for fails, so new wording needs a new pattern there.
