import ./examples { parsed }

// The starting herds, as in "12+7", or else the refusal.
fn outcome(lines: Str, level: Level = :easy, seed: u32 = 1) -> Text {
  made = make(parsed(lines), level, seed) catch refusal { return refusal.message }
  made.start()[..made.puzzle.herders].map(herd => "{herd}").join("+")
}

test "the riddle has the teacher's events, and any start that's given" (level: Level, seed: u32) {
  own = parsed("herder Al|herder Bo 9|Al doubles Bo|Cy takes 1/3 of Al's remainder")
  made = make(own, level, seed)
  expect made.puzzle.events == own.events() and made.puzzle.herders == 2 and made.start()[1] == 9
  expect made.puzzle.facts.size == 2
  expect made.puzzle.facts.all(fact => fact is :has(_, _)) == (level == :easy)
}

test "consecutive seeds give every start that fits before any repeats, out of order" {
  (level, fits) = each((Level.easy, 9), (Level.medium, 14), (Level.hard, 17))
  first: u32 = each(0, 5, 4294967200)
  story = "herder Al|Bo takes 1/4 of Al's original"
  herds =
    List.filled_by(fits + 1, turn => { make(parsed(story), level, first + u32(turn)).start()[0] })

  expect herds[..fits].sorted() == List.filled_by(fits, at => 8 + 4 * at)
  expect herds[fits] == herds[0]
  expect List.filled_by(fits, at => herds[at + 1] - herds[at]).count(step => step.abs() == 4) < 6
}

test "the starts go right up to each limit" {
  (level, largest) = each((Level.easy, 40), (Level.medium, 60), (Level.hard, 72))
  expect outcome("herder Al|Al gives Bo {largest}", level) == "{largest}"
  expect outcome("herder Al|herder Bo {largest - 6}|Al gives Bo 6|Bo gives Cy 1", level)
    .ends_with("+{largest - 6}")
  expect outcome("herder Al {largest}|herder Bo|Al gives Bo {largest - 6}", level) == "{largest}+6"
  expect outcome("herder Al {largest}|herder Bo|Al gives Bo {largest - 5}", level)
    == "no starting herds fit this story at level {level.name}"
}

test "a visitor may pass the level's limit, and every herd may end empty" {
  expect outcome("herder Al|herder Bo|Al gives Cy 72|Bo gives Cy 72", :hard) == "72+72"
}

test "the only start of three herders is found" {
  expect outcome(
    "herder Al|herder Bo|herder Cy|Al gives Di 72|Bo gives Di 72|Cy gives Bo 72",
    :hard,
  ) == "72+72+72"
}

test "with every start given, the first line that fails is named" {
  too_many = "would have more than 40 animals, which is the limit at level easy"
  needless = "the loan isn't needed, since the next share comes out whole without it"
  cases: List<(Str, Text)> = [
    ("5|Al gives Bo 9", "line 1: Al has to start with at least 6 animals"),
    ("41|Al gives Bo 9", "line 1: Al {too_many}"),
    ("9||herder Bo 99999999999999999999|Al doubles Bo", "line 3: Bo {too_many}"),
    ("30|herder Bo 21|Al doubles Bo|Bo gives Al 9", "line 3: Bo {too_many}"),
    ("40|Al borrows 2|Bo takes 1/3 of Al's original|Al repays", "line 2: Al {too_many}"),
    (
      "20||Al gives Cy 3|Bo takes 1/3 of Al's remainder",
      "line 4: the fraction doesn't come out whole",
    ),
    ("9|Al gives Bo 10", "line 2: Al doesn't have enough animals"),
    ("9|Bo takes 2/3 of Al's original and 4 more", "line 2: Al doesn't have enough animals"),
    (
      "9|Al borrows 1|Bo takes 1/2 of Al's original and 5 more|Al repays",
      "line 4: Al doesn't have enough animals",
    ),
    (
      "9|Al gives Bo 9|Bo takes 1/2 of Al's remainder",
      "line 3: the herd is empty, so no animal would move",
    ),
    (
      "9|herder Bo 6|Bo gives Al 6|Al doubles Bo",
      "line 4: the herd is empty, so no animal would move",
    ),
    ("8|Al borrows 2|Bo takes 1/2 of Al's original|Al repays", "line 2: {needless}"),
    ("8|Al borrows 1|Bo takes 1/2 of Al's original|Al repays", "line 2: {needless}"),
  ]
  for (lines, message) in cases { expect outcome("herder Al {lines}") == message }
}

test "whether a loan is needed goes by the herd that the next share is of" {
  story = "Al gives Bo 1|Al borrows 1|Bo takes 1/3 of Al's"
  expect outcome("herder Al 12|{story} remainder|Al repays") == "12"
  expect outcome("herder Al 12|{story} original|Al repays").starts_with("line 3: the loan isn't")
  expect outcome("herder Al 11|Al gives Bo 2|Al borrows 1|Bo takes 1/3 of Al's original|Al repays")
    == "11"
}

test "if any start is left open, no line is blamed" {
  lines = each(
    "herder Al|Al borrows 2|Bo takes 1/2 of Al's remainder|Al repays",
    "herder Al 5|herder Bo|Al gives Bo 1",
  )
  expect outcome(lines, :hard) == "no starting herds fit this story at level hard"
}

test "a start that the key can't undo is passed over" {
  // A third of Al's herd is halved, so the herd is drawn as 6 boxes, which 9 or 15 wouldn't fill.
  story = "herder Bo 20|Bo doubles Al|Cy takes 1/3 of Al's original"
  herds = List.filled_by(3, seed => outcome("herder Al|{story}", :easy, u32(seed)))
  expect herds.sorted() == ["12+20", "18+20", "6+20"]
  expect outcome("herder Al 9|{story}").starts_with("the story can't be worked backward")
}

test "a story that can't be worked backward is told why" {
  late = "is a share of an original herd that has changed, and the key can only undo that"
  no_whole_bars = "the key would have to cut a box or an animal, or take more boxes or more loose "
    + "animals off a bar than it shows"
  cases: List<(Str, Text)> = [
    (
      "herder Al|herder Bo|Bo gives Al 1|Cy takes 1/2 of Bo's original",
      "event 2 {late} for the first herder, Al",
    ),
    (
      "herder Al|herder Bo|Al gives Bo 1|Bo takes 1/2 of Al's original",
      "event 2 {late} if a visitor takes it",
    ),
    (
      "herder Al|Al gives Bo 1|Bo takes 1/3 of Al's original|Al borrows 1|Bo takes 1/4 of Al's original|Al repays",
      "event 2 {late} if all such shares count a loan of one size, or none",
    ),
    (
      "herder Al 12|Bo takes 1/2 of Al's original|Cy takes 1/3 of Al's original|Di takes 1/6 of Al's original",
      "other starting herds would end the same way, so no final facts can tell them apart",
    ),
    (
      "herder Al|Bo takes 1/5 of Al's original|Cy takes 1/7 of Al's original",
      "with a herd of 35 for Al, the key would need 35 equal boxes, and it draws at most 24",
    ),
    (
      "herder Al 9|herder Bo|Bo doubles Al|Cy takes 1/3 of Al's original",
      "with a herd of 9 for Al, {no_whole_bars}",
    ),
    (
      "herder Al 6|herder Bo|Bo gives Al 9|Cy takes 2/3 of Al's original|Cy takes 2/3 of Al's original",
      "with a herd of 6 for Al, {no_whole_bars}",
    ),
  ]
  for (lines, why) in cases {
    expect outcome(lines) == "the story can't be worked backward: {why}"
  }
}

test "a refusal names the fewest boxes that would do" {
  shares =
    "Bo takes 1/2 of Al's original|Cy takes 1/5 of Al's original|Di takes 1/7 of Al's original"
  expect outcome("herder Al 70|{shares}", :hard).contains("would need 35 equal boxes")
}

test "the listed facts are told in order, and leave the start as it was" (level: Level, seed: u32) {
  story = "herder Al|herder Bo|herder Cy 9|Al doubles Bo|Di takes 1/3 of Al's remainder"
  chosen = make(parsed(story), level, seed)
  [al, bo, cy, ..] = chosen.stages[2].herds
  total = Fact.together(al + bo + cy)
  cases: List<(Str, List<Fact>)> = [
    ("tell Cy|tell Al|tell Bo", [:has(2, cy), :has(0, al), :has(1, bo)]),
    ("tell total|tell Cy|tell Bo", [total, :has(2, cy), :has(1, bo)]),
    ("tell Al|tell Cy|tell total", [:has(0, al), :has(2, cy), total]),
    ("tell Bo|tell total|tell Al|tell Cy", [:has(1, bo), total, :has(0, al), :has(2, cy)]),
  ]
  for (tells, told) in cases {
    made = make(parsed("{story}|{tells}"), level, seed)
    expect made.puzzle.facts == told and made.stages == chosen.stages
  }
}

test "the listed facts may leave an empty herd to be worked out" {
  expect outcome("herder Al|herder Bo 7|Al gives Cy 40|tell Bo|tell total") == "40+7"
  expect outcome("herder Al|herder Bo|Al gives Cy 40|Bo gives Cy 40|tell total|tell Al") == "40+40"
}
