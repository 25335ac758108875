// Makes a riddle: chains events, searches for starting herds, and chooses the facts to reveal.
// It only proposes. `Riddle.of` decides whether a proposal keeps the rules.
import random { Rng }
import ./backward { Puzzle }
import ./facts { Comparison, Fact, Herders }
import ./plot { Level, Outline }
import ./riddle { Riddle }
import ./story { Event, Hand, Herds, Stage, max_hands }

pub const smallest_herd = 6
const largest_multiple = 4  // "Four times as many" is still easy to draw.
const starts_per_story = 5_000

// The same level and seed always give the same riddle.
pub fn make(level: Level, seed: u32) -> Riddle {
  var rng = random.stream(seed, Int(level))
  outline = rng.choice(plot.outlines(level)) else panic("every level has outlines")

  // Keeping the outline stops the ones that work out most often from crowding out the rest.
  loop {
    if attempt(outline, level, edit rng) is some(made) { return made }
  }
}

fn attempt(outline: Outline, level: Level, edit rng: Rng) -> Riddle? {
  herders = outline.herders
  events = plot.chain(outline, level, edit rng)
  for herder in 0..herders {
    if story.is_untouched(events, herder) { return none }
  }

  stages = try search(events, herders, level, edit rng)
  told = choose_facts(stages[events.size].herds, herders, level, edit rng)
  made = try Riddle.of(Puzzle { herders, events, facts: told }, stages[0].herds)

  // A riddle is passed over if it only works out with a visitor's share of the untouched herd
  // undone by parts, and later shares in boxes, like the 41 camels. Taking those would change what
  // some seeds give, and a teacher could no longer make a printed page's key again.
  if made.working.scale.boxed == :all_shares { made } else { none }
}

// Tries starting herds, and returns the stages of the pleasant story with the neatest ending.
fn search(events: [Event], herders: Herders, level: Level, edit rng: Rng) -> List<Stage>? {
  sizes = level.largest_herd - smallest_herd + 1
  starts = sizes.pow(herders)

  // The starts are numbered. A stride that's a large prime visits them out of order, once each.
  stride = 104_729
  first = rng.below(starts)
  var best: List<Stage>? = none, best_neatness = 0
  for turn in 0..min(starts, starts_per_story) {
    var start = [0; max_hands], digits = (first + turn * stride) % starts
    for herder in 0..herders {
      start[herder] = smallest_herd + digits % sizes
      digits /= sizes
    }

    stages = story.play(events, start) else continue
    if not is_pleasant(events, stages, herders, level) { continue }

    score = neatness(stages[events.size].herds[..herders])
    if score == herders { return stages }
    if score > best_neatness {
      best = stages
      best_neatness = score
    }
  }

  best
}

// Whether no herd grows too large to draw or shrinks to almost nothing, no events cancel out, and
// no share is a token. A lone herder may end with none, as in the riddle of the 17 camels.
fn is_pleasant(events: [Event], stages: [Stage], herders: Herders, level: Level) -> Bool {
  for at, stage in stages {
    fewest = if herders > 1 { 4 } else if at < events.size { 1 } else { 0 }
    if stage.herds[..herders].any(herd => herd < fewest or herd > level.largest_herd) {
      return false
    }

    if stages[..at].has(stage) { return false }
  }

  for at, event in events {
    :transfer(transfer) = event else continue
    :share(share) = transfer.portion else continue
    moved = stages[at].herds[transfer.from] - stages[at + 1].herds[transfer.from]
    if moved - share.extra < 2 * share.fraction.numerator { return false }
  }

  true
}

// How many herds are a small multiple of the smallest, which counts itself.
fn neatness(herds: [Int]) -> Int {
  smallest = herds.min() else panic("there's a herder")
  herds.count(herd => multiple(herd, smallest) is not none)
}

fn multiple(herd: Int, smallest: Int) -> Int? {
  for times in 1..=largest_multiple {
    if herd == times * smallest { return times }
  }

  none
}

// Starts with more facts than are needed, and drops each that the others can do without.
pub fn choose_facts(herds: Herds, herders: Herders, level: Level, edit rng: Rng) -> List<Fact> {
  var counts = plain_counts(herds, herders)
  if level == :easy or herders == 1 { return counts }

  // An empty herd is simply told, since the key couldn't draw it as a unit beside other animals.
  total = herds[..herders].sum()
  var puzzling = List<Hand>()
  for herder in 0..herders {
    if herds[herder] > 0 or total == 0 { puzzling.push(herder) }
  }

  // With one count withheld, there's always a final herd to work out.
  _ = counts.remove(puzzling[rng.below(puzzling.size)])
  candidates = comparisons(herds, puzzling) + counts + [Fact.together(total)]

  var told = candidates, turns = candidates
  rng.shuffle(edit turns)
  for dropped in turns {
    others = told.filter(fact => fact != dropped)
    if facts.deduce(others, herders) is not none { told = others }
  }

  told
}

pub fn plain_counts(herds: Herds, herders: Herders) -> List<Fact> {
  List.filled_by(herders, herder => Fact.has(herder, herds[herder]))
}

// Compares each of these people's herds with the smallest.
fn comparisons(herds: Herds, people: [Hand]) -> List<Fact> {
  other = people.min_by(who => herds[who]) else panic("there's a herder")
  var found = List<Fact>()
  for who in people {
    if who == other { continue }
    herd = herds[who]
    found.push(
      :compared(
        if multiple(herd, herds[other]) is some(times) {
          Comparison { who, other, times }
        } else {
          Comparison { who, other, more: herd - herds[other] }
        }
      )
    )
  }

  found
}
