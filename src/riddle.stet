// A puzzle with its solution. Only this module can make one, so each page gets the claims below.
import ./backward { Puzzle, Working }
import ./story { Herds, Stage, max_hands }

pub type Riddle {
  pub readonly puzzle: Puzzle,
  pub readonly stages: List<Stage>,
  pub readonly working: Working,
}
  // The answer makes the story and its final facts true, with no animal split.
  claim backward.fits(@puzzle, @stages)
  // No other starting herds do.
  claim every other: List<Stage> {
    if backward.fits(@puzzle, other) {
      every herder in 0..@puzzle.herders { other[0].herds[herder] == @stages[0].herds[herder] }
    }
  }
  // Herders start with some animals, and visitors with none.
  claim every hand in 0..max_hands {
    if hand < @puzzle.herders { @stages[0].herds[hand] > 0 } else { @stages[0].herds[hand] == 0 }
  }
  // Visitors never give or borrow.
  claim every event in @puzzle.events { story.is_by_herder(event, @puzzle.herders) }
  // Every animal is with someone whom the story names.
  claim every at in 0..@stages.size {
    every hand in 0..max_hands { hand < @puzzle.hands() or @stages[at].herds[hand] == 0 }
  }
  // Nobody gives more than they have, or returns more than they borrowed.
  claim every stage in @stages {
    every hand in 0..max_hands { stage.herds[hand] >= 0 and stage.owed[hand] >= 0 }
  }
  // No animal is created or lost.
  claim every at in 0..@stages.size {
    @stages[at].herds.sum() - @stages[at].owed.sum() == @stages[0].herds.sum()
  }
  // Every borrowed animal is returned.
  claim every debt in @stages[@stages.size - 1].owed { debt == 0 }
  // Working backward finds each herder's real herd, at every stage.
  claim backward.agrees(@working, @stages, @puzzle.herders)
  // Each share can be undone in one of the two ways that the key explains.
  claim backward.has_methods(@puzzle, @working.scale)

// Returns none unless `start` fits the puzzle, and working backward shows that nothing else does.
pub fn Riddle.of(take puzzle: Puzzle, start: Herds) -> Riddle? {
  claim if result is some(riddle) {
    riddle.puzzle == old puzzle and riddle.stages[0].herds == start
  }

  for hand, herd in start {
    if (hand < puzzle.herders) != (herd > 0) { return none }
  }

  if not puzzle.events.all(event => event.actor() < puzzle.herders) { return none }

  stages = try story.play(puzzle.events, start)
  final_herds = stages[puzzle.events.size].herds
  if not puzzle.facts.all(fact => fact.holds(puzzle.herders, final_herds)) { return none }

  working = try backward.solve(puzzle)
  prove every at in 0..stages.size {
    stages[at].herds.sum() - stages[at].owed.sum() == stages[0].herds.sum()
  } by {
    story.none_created_or_lost(puzzle.events, stages, at)
  }

  spec hands = puzzle.hands()
  prove every at in 0..stages.size {
    every hand in 0..max_hands { hand < hands or stages[at].herds[hand] == 0 }
  } by {
    story.outsiders_get_none(puzzle.events, stages, at, puzzle.herders, hands)
  }

  Riddle { puzzle, stages, working }
}

pub fn Riddle.start(self) -> Herds { @stages[0].herds }
