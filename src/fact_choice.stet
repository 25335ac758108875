// Chooses which final facts a riddle reveals.
import random { Rng }
import ./facts { Comparison, Fact, Herders }
import ./level { Level }
import ./story { Hand, Herds }

const largest_multiple = 4  // "Four times as many" is still easy to draw.

// Starts with more facts than are needed, and drops each that the others can do without.
pub fn choose(herds: Herds, herders: Herders, level: Level, edit rng: Rng) -> List<Fact> {
  var counts = plain_counts(herds, herders)
  if level == :easy or herders == 1 { return counts }

  // An empty herd is simply told, since the key couldn't draw it as a unit beside other animals.
  total = herds[..herders].sum()
  var puzzling = List<Hand>()
  for herder in 0..herders {
    if herds[herder] > 0 or total == 0 { puzzling.push(herder) }
  }

  // With one count withheld, there's always a final herd to work out.
  _ = counts.remove(puzzling[rng.below(puzzling.size)])
  candidates = comparisons(herds, puzzling) + counts + [Fact.together(total)]

  var told = candidates, turns = candidates
  rng.shuffle(edit turns)
  for dropped in turns {
    others = told.filter(fact => fact != dropped)
    if facts.deduce(others, herders) is not none { told = others }
  }

  told
}

pub fn plain_counts(herds: Herds, herders: Herders) -> List<Fact> {
  List.filled_by(herders, herder => Fact.has(herder, herds[herder]))
}

// Compares each of these people's herds with the smallest.
fn comparisons(herds: Herds, people: [Hand]) -> List<Fact> {
  other = people.min_by(who => herds[who]) else panic("there's a herder")
  var found = List<Fact>()
  for who in people {
    if who == other { continue }
    herd = herds[who]
    found.push(
      :compared(
        if multiple(herd, herds[other]) is some(times) {
          Comparison { who, other, times }
        } else {
          Comparison { who, other, more: herd - herds[other] }
        }
      )
    )
  }

  found
}

// How many times the smallest herd this one is, if that's a small whole number.
pub fn multiple(herd: Int, smallest: Int) -> Int? {
  for times in 1..=largest_multiple {
    if herd == times * smallest { return times }
  }

  none
}
