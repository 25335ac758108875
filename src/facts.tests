fn final_herds(facts: [Fact], herders: Herders) -> List<Int>? {
  ending = try deduce(facts, herders)
  ending.bars.map(bar => bar.value(ending.box_size))
}

fn compared(who: Hand, other: Hand, times: Count = 1, more: Size = 0) -> Fact {
  :compared(Comparison { who, other, times, more })
}

test "counts, totals and comparisons give the final herds" {
  expect final_herds([:has(0, 0)], 1) == [0]
  expect final_herds([:has(1, 9), :has(0, 4)], 2) == [4, 9]
  expect final_herds([:has(0, 9), :together(20)], 2) == [9, 11]
  expect final_herds([compared(0, 1, more: 4), :together(20)], 2) == [12, 8]
  expect final_herds([compared(0, 1, times: 3), :has(0, 21)], 2) == [21, 7]
  expect final_herds([compared(1, 0), compared(2, 0), :together(72)], 3) == [24, 24, 24]
  expect final_herds([compared(0, 2, times: 2), :has(1, 5), :together(35)], 3) == [20, 5, 10]
}

test "facts that leave a herd open give nothing" {
  expect final_herds([], 1) is none
  expect final_herds([:together(20)], 2) is none
  expect final_herds([:has(0, 9), :has(0, 9)], 2) is none
  expect final_herds([compared(0, 1, times: 2), compared(1, 1)], 2) is none
  expect final_herds([compared(0, 1), :together(30)], 3) is none
}

test "facts that would split an animal give nothing" {
  expect final_herds([compared(0, 1), :together(21)], 2) is none
}

test "a fact holds of the right herds only, and a total leaves out the visitors" {
  herds = [12, 5, 7, 0, 0, 0]
  expect Fact.together(17).holds(2, herds) and not Fact.together(24).holds(2, herds)
  expect Fact.has(1, 5).holds(2, herds) and not Fact.has(0, 5).holds(2, herds)
  expect compared(0, 1, times: 2, more: 2).holds(2, herds)
  expect not compared(1, 0, times: 2, more: 2).holds(2, herds)
}
