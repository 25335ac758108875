import ./examples { double, gift, people, riddle_of }
import ./facts { Comparison, Fact }
import ./level { Level }
import ./maker
import ./story { Event, Transfer }

test "final herds that are simply told are each drawn, with nothing to work out" {
  riddle = riddle_of([double(0, 1)], [:has(0, 5), :has(1, 14)], [12, 7, 0, 0, 0, 0])
  step = finding_the_end(riddle, people())
  expect step.lines == []
  expect step.bars.map(bar => "{bar.label}: {step.in_words(bar.total())}")
    == ["Amira at the end: 5", "Bashir at the end: 14"]
}

test "a total that's listed beside every herd is quoted, and leaves nothing to work out" {
  told: List<Fact> = [:together(19), :has(1, 14), :has(0, 5)]
  riddle = Riddle.of(Puzzle { herders: 2, events: [double(0, 1)], facts: told }, [
    12, 7, 0, 0, 0, 0,
  ]) else panic("it's a riddle")
  step = finding_the_end(riddle, people())
  expect step.recap
    == "Together, Amira and Bashir have 19 camels. Bashir has 14 camels. Amira has 5 camels."
  expect step.lines == []
  expect step.bars.map(bar => "{bar.label}: {step.in_words(bar.total())}")
    == ["Amira at the end: 5", "Bashir at the end: 14"]
}

test "an empty herd is worked out from the total like any other" {
  riddle = riddle_of([gift(0, 1, 12)], [:has(1, 19), :together(19)], [12, 7, 0, 0, 0, 0])
  expect finding_the_end(riddle, people()).lines == [
    "Call Amira's herd 1 unit. Bashir has 19.",
    "Together they have 1 unit + 19, which is 19.",
    "So 1 unit is 19 − 19 = 0.",
    "At the end, Amira has 0 and Bashir has 19.",
  ]
}

test "the final herds are worked out in units" {
  told: List<Fact> = [:compared(Comparison { who: 1, other: 0, more: 9 }), :together(19)]
  expect finding_the_end(riddle_of([double(0, 1)], told, [12, 7, 0, 0, 0, 0]), people()).lines == [
    "Call Amira's herd 1 unit. Bashir has 1 unit + 9.",
    "Together they have 2 units + 9, which is 19.",
    "So 1 unit is (19 − 9) ÷ 2 = 5.",
    "At the end, Amira has 5 and Bashir has 14.",
  ]
}

test "the key to the 17 camels" {
  key = explain(riddle_of(examples.seventeen_camels(), [:has(0, 0)], [17, 0, 0, 0, 0, 0]), people())
  expect key.answer == "At the start, Amira had 17 camels."
  expect key.steps.map(step => step.heading).join(", ")
    == "Start from the end, Undo event 5, "
      + "Undo event 4, Undo event 3, Undo event 2, Undo event 1, Measure a box"
  expect key.steps[6].lines == [
    "Amira's original herd is 17 boxes.",
    "With the borrowed camel, it's 17 boxes + 1.",
    "We drew that as 18 boxes, so the other 1 box must hold 1.",
    "Amira began with 17 × 1 = 17.",
  ]
  expect key.check[0] == ["After", "Amira", "Bashir", "Chen", "Dalia", "On loan", "All but loans"]
  expect key.check[5] == ["event 4", "1", "9", "6", "2", "1", "17"]
}

// The claims are about a bar's pieces, and this is about the words and the total above it.
test "every bar's caption is true of the herd that it names" (level: Level, seed: u32) {
  riddle = maker.make(level, seed)
  (events, stages) = (riddle.puzzle.events, riddle.stages)
  for index, step in explain(riddle, people()).steps {
    for bar in step.bars {
      name = people().name(bar.hand)
      truths: List<(Text, Int)> = if index == 0 {
        [("{name} at the end", stages[events.size].herds[bar.hand])]
      } else if index <= events.size {
        at = events.size - index
        (before, after) = (stages[at].herds[bar.hand], stages[at + 1].herds[bar.hand])
        [
          ("{name} before", before),
          ("{name} after", after),
          ("with the extra", after + extra_in(events[at])),
        ]
      } else {
        whole = stages[0].herds[bar.hand] + riddle.working.scale.borrowed
        [("as we drew it", whole), ("as we found it", whole)]
      }

      expect truths.has((bar.label, bar.total().value(step.box_size)))
    }

    // A box's size isn't shown while the key is still carrying it back as an unknown.
    expect step.is_measured() == (index == 0 or index > events.size)
    expect step.in_words(Amount { boxes: 1 }) == if index == 0 { "1 unit" } else { "1 box" }
    if index == 0 { expect step.bars.size == riddle.puzzle.herders }
    if index > events.size {
      [drawn, found] = step.bars.map(bar => bar.total()) else panic("two bars are compared")
      expect drawn == Amount { boxes: riddle.working.scale.boxes } and found.boxes < drawn.boxes
    }
  }
}

fn extra_in(event: Event) -> Int {
  if event is :transfer(Transfer { portion: :share(portion), .. }) { portion.extra } else { 0 }
}
