import ./examples { borrow, double, gift, repay, share }

// Returns the starting herds, and how many boxes it took to find them.
fn answer(herders: Herders, events: List<Event>, told: List<Fact>) -> (List<Int>, Int)? {
  working = try solve(Puzzle { herders, events, facts: told })
  herds = working.amounts[0][..herders].map(amount => amount.value(working.box_size))
  (herds, working.scale.boxes)
}

test "the old riddles get their known answers" {
  expect answer(1, examples.three_gates(), [:has(0, 1)]) == ([22], 1)
  expect answer(1, examples.seventeen_camels(), [:has(0, 0)]) == ([17], 18)
  expect answer(3, examples.three_neighbors(), [:has(0, 24), :has(1, 24), :together(72)])
    == ([39, 21, 12], 1)
}

test "the two kinds of fraction give different answers" {
  expect answer(1, [gift(0, 1, 6), share(0, 2, (1, 3), :remaining)], [:has(0, 10)]) == ([21], 1)
  expect answer(1, [gift(0, 1, 6), share(0, 2, (1, 3), :original)], [:has(0, 10)]) == ([24], 3)
}

test "a fraction of an untouched herd needs no boxes" {
  events: List<Event> = [borrow(1, 1), share(1, 0, (2, 5), :original, 2, borrowed: 1), repay(1, 1)]
  expect answer(2, events, [:has(0, 15), :has(1, 9)]) == ([5, 19], 1)
}

test "boxes are carried back through a doubling and a share of what remains" {
  events: List<Event> = [
    share(0, 2, (1, 3), :remaining),
    double(1, 0),
    share(0, 3, (1, 3), :original),
  ]
  expect answer(2, events, [:has(0, 12), :has(1, 5)]) == ([12, 13], 12)
}

test "a puzzle with many answers has no working" {
  // Any even herd ends with none.
  halves: List<Event> = [share(0, 1, (1, 2), :original), share(0, 2, (1, 2), :original)]
  expect answer(1, halves, [:has(0, 0)]) is none
  expect answer(2, [double(0, 1)], [:together(20)]) is none
}

test "a puzzle that would split an animal has no working" {
  expect answer(2, [double(0, 1)], [:has(0, 4), :has(1, 7)]) is none
  expect answer(1, [share(0, 1, (1, 3), :remaining)], [:has(0, 7)]) is none
}

test "a share of an untouched herd is in boxes too, unless that would cut one or take too many" {
  (first, left, herd, boxes) = each(((1, 2), 8, 20, 10), ((3, 4), 3, 20, 20), ((2, 3), 7, 30, 10))
  events: List<Event> = [share(0, 1, first, :original), share(0, 2, (1, 10), :original)]
  expect answer(1, events, [:has(0, left)]) == ([herd], boxes)
}

test "a herd is drawn as at most 24 boxes" {
  expect answer(1, [gift(0, 1, 3), share(0, 2, (1, 24), :original)], [:has(0, 20)]) == ([24], 24)
  expect answer(1, [gift(0, 1, 3), share(0, 2, (1, 25), :original)], [:has(0, 21)]) is none
}
