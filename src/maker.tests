import ./examples { double }

test "a seed always gives the same riddle, and the next seed another" (level: Level, seed: u16) {
  expect make(level, seed).puzzle == make(level, seed).puzzle
  expect make(:hard, seed).puzzle != make(:hard, u32(seed) + 1).puzzle
}

// `make` tries until it succeeds, so it would hang on an outline that can't.
test "every outline often works out" {
  level = each(Level.all)
  for outline in plot.outlines(level) {
    var rng = random.new(1), successes = 0
    for _ in 0..400 {
      if attempt(outline, level, edit rng) is not none { successes += 1 }
    }

    expect successes >= 10
  }
}

test "there's one fact for each herder, and above easy they don't just list the herds" (
  level: Level,
  seed: u32,
) {
  puzzle = make(level, seed).puzzle
  expect puzzle.facts.size == puzzle.herders
  only_counts = puzzle.facts.all(fact => fact is :has(_, _))
  expect only_counts == (level == :easy or puzzle.herders == 1)
}

test "nobody borrows unless the herd wouldn't divide" (level: Level, seed: u32) {
  made = make(level, seed)
  events = made.puzzle.events
  for at, event in events {
    :borrow(loan) = event else continue
    :transfer(story.Transfer { from, portion: :share(share), .. }) =
      events[at + 1] else panic("a share follows a loan")
    expect from == loan.borrower
    expect made.stages[at].herds[from] % share.fraction.denominator != 0
  }
}

test "the search finds the 17 camels" {
  var rng = random.new(each(0..5))
  stages = search(examples.seventeen_camels(), 1, :easy, edit rng) else panic("there's an answer")
  expect stages[0].herds[0] is 17 | 35
}

test "a story is passed over if its events cancel out, or a herd almost vanishes" {
  events = [double(0, 1), double(1, 0)]
  for (first, second, is_kept) in [(16, 8, false), (11, 8, false), (13, 8, true)] {
    stages = story.play(events, [first, second, 0, 0, 0, 0]) else panic("it can be played")
    expect is_pleasant(events, stages, 2, :easy) == is_kept
  }
}
