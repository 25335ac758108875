import ./cast
import ./examples { borrow, double, gift, repay }

test "a seed always gives the same riddle, and the next seed another" (level: Level, seed: u16) {
  expect make(level, seed).puzzle == make(level, seed).puzzle
  expect make(:hard, seed).puzzle != make(:hard, u32(seed) + 1).puzzle
}

// `make` tries until it succeeds, so it would hang on an outline that can't.
test "every outline often works out" {
  level = each(Level.all)
  for outline in plot.outlines(level) {
    var rng = random.new(1), successes = 0
    for _ in 0..400 {
      if attempt(outline, level, edit rng) is not none { successes += 1 }
    }

    expect successes >= 10
  }
}

test "there's one fact for each herder, and above easy they don't just list the herds" (
  level: Level,
  seed: u32,
) {
  puzzle = make(level, seed).puzzle
  expect puzzle.facts.size == puzzle.herders
  only_counts = puzzle.facts.all(fact => fact is :has(_, _))
  expect only_counts == (level == :easy or puzzle.herders == 1)
}

test "nobody borrows unless the herd wouldn't divide" (level: Level, seed: u32) {
  made = make(level, seed)
  events = made.puzzle.events
  for at, event in events {
    :borrow(loan) = event else continue
    :transfer(story.Transfer { from, portion: :share(share), .. }) =
      events[at + 1] else panic("a share follows a loan")
    expect from == loan.borrower
    expect made.stages[at].herds[from] % share.fraction.denominator != 0
  }
}

test "the search finds the 17 camels" {
  var rng = random.new(each(0..5))
  stages = search(examples.seventeen_camels(), 1, :easy, edit rng) else panic("there's an answer")
  expect stages[0].herds[0] is 17 | 35
}

test "a story is passed over if its events cancel out, or a herd almost vanishes" {
  events = [double(0, 1), double(1, 0)]
  for (first, second, is_kept) in [(16, 8, false), (11, 8, false), (13, 8, true)] {
    stages = story.play(events, [first, second, 0, 0, 0, 0]) else panic("it can be played")
    expect is_pleasant(events, stages, 2, :easy) == is_kept
  }
}

table largest_allowed(level: Level) -> Int {
  :easy   => 40
  :medium => 60
  :hard   => 72
}

test "herds and loans stay within their limits" (level: Level, seed: u32) {
  made = make(level, seed)
  herders = made.puzzle.herders
  expect if level == :hard { herders is 2 | 3 } else { herders is 1 | 2 }
  expect made.start()[..herders].all(herd => herd >= 6)
  for stage in made.stages {
    expect stage.herds[..herders].all(herd => herd <= largest_allowed(level))
    expect stage.owed.sum() <= 2
  }
}

// Few riddles come near a limit, so these stories can only just be told, or only just not.
test "the search goes right up to each limit, and no further" {
  level = each(Level.all)
  largest = largest_allowed(level)
  var rng = random.new(1)
  expect search([gift(0, 1, largest)], 1, level, edit rng) is not none
  expect search([gift(0, 1, largest + 1)], 1, level, edit rng) is none
  expect search([borrow(0, largest - 6), gift(0, 1, 1), repay(0, largest - 6)], 1, level, edit rng)
    is not none
  expect search([borrow(0, largest - 5), gift(0, 1, 1), repay(0, largest - 5)], 1, level, edit rng)
    is none
}

fn starts(level: Level) -> Text {
  List
    .filled_by(12, seed => {
      made = make(level, u32(seed))
      made.start()[..made.puzzle.herders].map(herd => "{herd}").join("+")
    })
    .join(" ")
}

// A teacher makes a lost key again from the seed on a printed page. If a change makes this fail,
// pages that are already printed will get the wrong keys.
test "each seed keeps its own riddle" {
  expect starts(:easy) == "21 18 12 12 15 21 7+17 38 9+9 20 12+18 34"
  expect starts(:medium) == "36 48 12+14 18+7 48+9 48 40+8 44+6 36 23 36+30 23"
  expect starts(:hard)
    == "30+48+13 18+22+36 71+23+26 57+7 40+13 72+25 72+11+31 60+6+33 48+7 18+41+30 16+34+58 59+21+28"
  expect make(:hard, 9).puzzle.facts == [:has(0, 14), :has(1, 14), :together(65)]
  expect cast.choose(9, none).animal == :sheep
  expect cast.choose(9, none).names[..4].join(" ") == "Emeka Bashir Leila Priya"
}
