import ./examples { double, gift, people, riddle_of, share }
import ./level { Level }
import ./maker
import ./story { Event }

test "a share of what remains is undone by counting parts" {
  events: List<Event> = [gift(1, 0, 3), share(0, 1, (1, 3), :remaining, extra: 2)]
  riddle = riddle_of(events, [:has(0, 10), :has(1, 20)], [15, 15, 0, 0, 0, 0])
  step = explain(riddle, people(), 1)
  expect step.lines == [
    "Put back the extra 2: 10 + 2 = 12.",
    "That is two thirds, so one third is 12 ÷ 2 = 6.",
    "Amira had 3 × 6 = 18.",
    "Bashir took 18 − 10 = 8.",
    "Bashir had 20 − 8 = 12.",
  ]
  expect step.bars.map(bar => bar.pieces.map(piece => piece.amount.animals))
    == [[10, 2], [6, 6, 6], [12, 8]]
  expect step.bars[1].pieces.map(piece => piece.fate) == [:stays, :stays, :put_back]
}

test "a doubling is undone by halving" {
  riddle = riddle_of([double(0, 1)], [:has(0, 5), :has(1, 14)], [12, 7, 0, 0, 0, 0])
  expect explain(riddle, people(), 0).lines == [
    "The gift is half of Bashir's herd: 14 ÷ 2 = 7.",
    "Amira had 5 + 7 = 12.",
    "Bashir had 14 − 7 = 7.",
  ]
}

test "a share of the original herd is undone in boxes" {
  riddle = riddle_of(examples.seventeen_camels(), [:has(0, 0)], [17, 0, 0, 0, 0, 0])
  expect explain(riddle, people(), 2).lines == [
    "Draw Amira's original herd, counting the borrowed camel, as 18 equal boxes.",
    "Chen took one third, which is 6 boxes.",
    "Amira had (2 boxes + 1) + 6 boxes = 8 boxes + 1.",
  ]
}

test "the extra animals are added to a share that's undone in boxes" {
  events: List<Event> = [gift(0, 1, 6), share(0, 2, (1, 3), :original, extra: 4)]
  step = explain(riddle_of(events, [:has(0, 6)], [24, 0, 0, 0, 0, 0]), people(), 1)
  expect step.recap == "Chen takes one third of Amira's original herd, and then 4 more from Amira."
  expect step.lines == [
    "Draw Amira's original herd as 3 equal boxes.",
    "Chen took one third, which is 1 box, and 4 more.",
    "Amira had 6 + (1 box + 4) = 1 box + 10.",
  ]
}

test "every herd that an event changes gets a bar of its size before the event" (
  level: Level,
  seed: u32,
) {
  riddle = maker.make(level, seed)
  for at in 0..riddle.puzzle.events.size {
    step = explain(riddle, people(), at)
    (before, after) = (riddle.stages[at].herds, riddle.stages[at + 1].herds)
    for herder in 0..riddle.puzzle.herders {
      bars = step.bars.filter(bar => bar.label == "{people().name(herder)} before")
      sizes = bars.map(bar => bar.total().value(step.box_size))
      expect sizes == if before[herder] == after[herder] { [] } else { [before[herder]] }
    }
  }
}
