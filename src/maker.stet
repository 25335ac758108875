// Makes a riddle: chains events, searches for starting herds, and chooses the facts to reveal.
// It only proposes. `Riddle.of` decides whether a proposal keeps the rules.
import random { Rng }
import ./backward { Puzzle }
import ./fact_choice
import ./facts { Herders }
import ./level { Level, smallest_herd }
import ./plot { Outline }
import ./riddle { Riddle }
import ./story { Event, Stage, max_hands }

const starts_per_story = 5_000

// The same level and seed always give the same riddle.
pub fn make(level: Level, seed: u32) -> Riddle {
  var rng = random.stream(seed, Int(level))
  outline = rng.choice(plot.outlines(level)) else panic("every level has outlines")

  // Keeping the outline stops the ones that work out most often from crowding out the rest.
  loop {
    if attempt(outline, level, edit rng) is some(made) { return made }
  }
}

fn attempt(outline: Outline, level: Level, edit rng: Rng) -> Riddle? {
  herders = outline.herders
  events = plot.chain(outline, level, edit rng)
  for herder in 0..herders {
    if story.is_untouched(events, herder) { return none }
  }

  stages = try search(events, herders, level, edit rng)
  told = fact_choice.choose(stages[events.size].herds, herders, level, edit rng)
  made = try Riddle.of(Puzzle { herders, events, facts: told }, stages[0].herds)

  // A riddle is passed over if it only works out with a visitor's share of the untouched herd
  // undone by parts, and later shares in boxes, like the 41 camels. Taking those would change what
  // some seeds give, and a teacher could no longer make a printed page's key again.
  if made.working.scale.boxed == :all_shares { made } else { none }
}

// Tries starting herds, and returns the stages of the pleasant story with the neatest ending.
fn search(events: [Event], herders: Herders, level: Level, edit rng: Rng) -> List<Stage>? {
  sizes = level.largest_herd - smallest_herd + 1
  starts = sizes.pow(herders)

  // The starts are numbered. A stride that's a large prime visits them out of order, once each.
  stride = 104_729
  first = rng.below(starts)
  var best: List<Stage>? = none, best_neatness = 0
  for turn in 0..min(starts, starts_per_story) {
    var start = [0; max_hands], digits = (first + turn * stride) % starts
    for herder in 0..herders {
      start[herder] = smallest_herd + digits % sizes
      digits /= sizes
    }

    stages = story.play(events, start) else continue
    if not is_pleasant(events, stages, herders, level) { continue }

    score = neatness(stages[events.size].herds[..herders])
    if score == herders { return stages }
    if score > best_neatness {
      best = stages
      best_neatness = score
    }
  }

  best
}

// Whether no herd grows too large to draw or shrinks to almost nothing, no events cancel out, and
// no share is a token. A lone herder may end with none, as in the riddle of the 17 camels.
fn is_pleasant(events: [Event], stages: [Stage], herders: Herders, level: Level) -> Bool {
  for at, stage in stages {
    fewest = if herders > 1 { 4 } else if at < events.size { 1 } else { 0 }
    if stage.herds[..herders].any(herd => herd < fewest or herd > level.largest_herd) {
      return false
    }

    if stages[..at].has(stage) { return false }
  }

  for at, event in events {
    :transfer(transfer) = event else continue
    :share(share) = transfer.portion else continue
    moved = stages[at].herds[transfer.from] - stages[at + 1].herds[transfer.from]
    if moved - share.extra < 2 * share.fraction.numerator { return false }
  }

  true
}

// How many herds are a small multiple of the smallest, which counts itself.
fn neatness(herds: [Int]) -> Int {
  smallest = herds.min() else panic("there's a herder")
  herds.count(herd => fact_choice.multiple(herd, smallest) is not none)
}
