import ./examples { borrow, double, gift, repay, share }

fn ending(events: [Event], start: Herds) -> Herds? {
  stages = try play(events, start)
  stages[events.size].herds
}

test "the old riddles end as they should" {
  expect ending(examples.seventeen_camels(), [17, 0, 0, 0, 0, 0]) == [0, 9, 6, 2, 0, 0]
  expect ending(examples.three_gates(), [22, 0, 0, 0, 0, 0]) == [1, 12, 6, 3, 0, 0]
  expect ending(examples.three_neighbors(), [39, 21, 12, 0, 0, 0]) == [24, 24, 24, 0, 0, 0]
}

test "a fraction of the original herd isn't a fraction of what remains" {
  start = [24, 0, 0, 0, 0, 0]
  expect ending([gift(0, 1, 6), share(0, 2, (2, 3), :original)], start) == [2, 6, 16, 0, 0, 0]
  expect ending([gift(0, 1, 6), share(0, 2, (2, 3), :remaining)], start) == [6, 6, 12, 0, 0, 0]
}

test "no animal is split" {
  expect play([share(0, 1, (1, 3), each(Basis.all))], [each(10, 11), 0, 0, 0, 0, 0]) is none
}

test "nobody gives more than they have, even for a moment" {
  expect play([gift(0, 1, 5), gift(1, 0, 5)], [4, 0, 0, 0, 0, 0]) is none
  expect play([double(0, 1)], [4, 5, 0, 0, 0, 0]) is none
  expect play([], [-1, 0, 0, 0, 0, 0]) is none
  expect ending([double(0, 1)], [5, 5, 0, 0, 0, 0]) == [0, 10, 0, 0, 0, 0]
}

test "a loan is returned in full, by the borrower, after it's made" {
  start = [5, 5, 0, 0, 0, 0]
  expect play([borrow(0, 2)], start) is none
  expect play([borrow(0, 2), repay(0, each(1, 3))], start) is none
  expect play([borrow(0, 2), repay(1, 2)], start) is none
  expect play([repay(0, 2), borrow(0, 2)], start) is none
  expect ending([borrow(0, 2), repay(0, 2)], start) == start
}

test "a share has to say how many borrowed animals it counts" {
  events = [borrow(0, 1), share(0, 1, (1, 2), :remaining), repay(0, 1)]
  expect play(events, [5, 0, 0, 0, 0, 0]) is none
}

test "so does a doubling, which counts the receiver's loan and not the giver's" {
  (borrower, borrowed) = (each(0, 1), each(0, 1, 2))
  events = [borrow(borrower, 2), double(0, 1, borrowed), repay(borrower, 2)]
  is_right = borrowed == if borrower == 1 { 2 } else { 0 }
  expect (play(events, [20, 5, 0, 0, 0, 0]) is not none) == is_right
}
