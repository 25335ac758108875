# Notes

## Open questions
- The spec asks for "exactly one starting herd", but doubling a neighbor's herd needs two herds. So
  a riddle has one to three herders, it asks for every starting herd, and each has just one answer.
- The spec doesn't say whether a borrowed animal is part of "the original herd". Here it is while
  the loan lasts, as in the old riddle of the 17 camels, and the sentence says so each time.

## Rules that must always hold
1. No animal is ever split. Every fraction comes out whole, and nobody gives more than they have.
2. No animal is created or lost. Each one that leaves a herd arrives in another.
3. Every borrowed animal is returned before the story ends, by the one who borrowed it.
4. The story and its final facts allow exactly one starting herd for each herder.
5. Each fraction says plainly whether it's of the original herd or of what remains.
6. The key undoes the events one at a time, last to first, and all of its numbers are true.
