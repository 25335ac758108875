# Sharing Out the Herd

Makes riddles in which fractions, gifts and borrowed animals pass through several hands, and the
original herd has to be worked out. The story is one A4 page of SVG. The key is another, and undoes
the story one event at a time, with bar diagrams.

    stet build -o tmp/herd
    tmp/herd --out story.svg --key key.svg     # a new riddle, with its key
    tmp/herd --level hard --seed 9 > story.svg # the same level and seed give the same riddle
    tmp/herd --level easy --animal goat --text # plain text

| Level | Events | Herders | What's new |
|-|-|-|-|
| easy | 3 or 4 | 1 or 2 | unit fractions, gifts, a loan or a doubling |
| medium (the default) | 5 | 1 or 2 | other fractions, later shares of the original herd, and final facts such as a total or "twice as many" |
| hard | 7 | 2 or 3 | all of those together |

The animals are camel, goat, sheep and llama. Each page's footer gives its level and seed, so a lost
key can be made again from those and the animal. The exit code is 2 for a wrong option, and 1 if a
file can't be saved.

## What's proved
These are about a riddle's numbers, before they're put into words (src/riddle.stet).
- The events and the final facts allow exactly one starting herd for each herder. That covers every
  herd that a 64-bit number can count, and not just those that the search tries.
- No animal is created or lost.
- Working backward finds each herder's true herd at every stage.

## What's checked for every riddle
The search only proposes riddles. Each is played forward, and is thrown away unless every fraction
comes out whole, nobody gives more than they have, every borrowed animal is returned, and the final
facts are true. It's proved that no riddle gets past this check without those holding.

## What's only tested
- That the search finds a riddle, and that it reveals no spare fact.
- The words, including that each fraction says whether it's of the original herd or of what remains.
- The key's sentences, its bars and the layout of both pages.

test/solve_pages.py reads some 450 printed stories, solves each from its words by algebra, and
compares the answer, the sums and the table in its key.
