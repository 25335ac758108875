import ./examples { borrow, gift, repay }
import ./story { Event }

fn camels(left: Size) -> Puzzle {
  Puzzle { herders: 1, events: examples.seventeen_camels(), facts: [:has(0, left)] }
}

test "a puzzle and its only answer make a riddle" {
  expect Riddle.of(camels(left: 0), [17, 0, 0, 0, 0, 0]) is not none
  expect Riddle.of(camels(left: 1), [35, 0, 0, 0, 0, 0]) is not none
}

test "a start that doesn't fit is refused" {
  expect Riddle.of(camels(left: 0), [each(0, 18, 35), 0, 0, 0, 0, 0]) is none
  expect Riddle.of(camels(left: 0), [17, 1, 0, 0, 0, 0]) is none
}

test "a start that fits is refused if others may too" {
  puzzle = Puzzle { herders: 3, events: examples.three_neighbors(), facts: [:together(72)] }
  expect Riddle.of(puzzle, [39, 21, 12, 0, 0, 0]) is none
}

// The story wouldn't introduce such a borrower, and the key's table would have no column for them.
test "a story is refused if anyone but a herder borrows" {
  borrower = each(0, 1, 2)
  events: List<Event> = [borrow(borrower, 1), gift(0, 1, 2), repay(borrower, 1)]
  made = Riddle.of(Puzzle { herders: 1, events, facts: [:has(0, 5)] }, [7, 0, 0, 0, 0, 0])
  expect (made is not none) == (borrower == 0)
}
