import ./examples

fn camels(left: Size) -> Puzzle {
  Puzzle { herders: 1, events: examples.seventeen_camels(), facts: [:has(0, left)] }
}

test "a puzzle and its only answer make a riddle" {
  expect Riddle.of(camels(left: 0), [17, 0, 0, 0, 0, 0]) is not none
  expect Riddle.of(camels(left: 1), [35, 0, 0, 0, 0, 0]) is not none
}

test "a start that doesn't fit is refused" {
  expect Riddle.of(camels(left: 0), [each(0, 18, 35), 0, 0, 0, 0, 0]) is none
  expect Riddle.of(camels(left: 0), [17, 1, 0, 0, 0, 0]) is none
}

test "a start that fits is refused if others may too" {
  puzzle = Puzzle { herders: 3, events: examples.three_neighbors(), facts: [:together(72)] }
  expect Riddle.of(puzzle, [39, 21, 12, 0, 0, 0]) is none
}
