import ./examples { double, gift, people, repay, share }
import ./facts { Comparison }

test "the riddle of the 17 camels" {
  puzzle = Puzzle { herders: 1, events: examples.seventeen_camels(), facts: [:has(0, 0)] }
  expect tell(puzzle, people()).plain_text() == """
    Amira and the Borrowed Camel

    Amira keeps a herd of camels. Bashir, Chen and Dalia come to visit, bringing no camels.

    1. To make the next division work, Amira borrows 1 camel from a trader.
    2. Bashir takes one half of Amira's original herd, counting the borrowed camel.
    3. Chen takes one third of Amira's original herd, counting the borrowed camel.
    4. Dalia takes one ninth of Amira's original herd, counting the borrowed camel.
    5. Amira returns the borrowed camel to the trader.

    At the end:
    - Amira has no camels left.

    How many camels were in Amira's original herd?

    {glossary}

    """
}

test "each kind of event" {
  expect event_sentence(gift(1, 0, 3), people(:sheep)) == "Bashir gives Amira 3 sheep."
  expect event_sentence(double(0, 2), people())
    == "Amira gives Chen as many camels as Chen already has, doubling Chen's herd."
  expect event_sentence(share(0, 1, (2, 3), :remaining, extra: 2), people())
    == "Bashir takes two thirds of what remains in Amira's herd, and then 2 more from Amira."
  expect event_sentence(repay(1, 2), people(:goat))
    == "Bashir returns the 2 borrowed goats to the trader."
}

test "every fraction names its own basis, and not the other" (portion: story.Share) {
  event: Event = :transfer(Transfer { from: 0, to: 1, portion: :share(portion) })
  sentence = event_sentence(event, people())
  expect sentence.contains(" of Amira's original herd") == (portion.basis == :original)
  expect sentence.contains(" of what remains in Amira's herd") == (portion.basis == :remaining)
  expect sentence.contains("borrowed") == (portion.borrowed > 0)
}

fn comparison(times: story.Count, more: Size) -> Text {
  fact_sentence(:compared(Comparison { who: 1, other: 0, times, more }), 2, people())
}

test "each kind of fact" {
  expect fact_sentence(:has(1, 1), 2, people()) == "Bashir has 1 camel."
  expect fact_sentence(:together(40), 3, people())
    == "Together, Amira, Bashir and Chen have 40 camels."
  expect comparison(1, 0) == "Bashir has just as many camels as Amira."
  expect comparison(3, 0) == "Bashir has three times as many camels as Amira."
  expect comparison(1, 5) == "Bashir has 5 camels more than Amira."
  expect comparison(2, 1) == "Bashir has 1 camel more than twice as many as Amira."
}

// The claim on `event_sentence` uses these words too, so it can't tell if they're wrong.
test "every fraction that has a name is given its own" {
  counts = ["one", "two", "three", "four", "five", "six", "seven", "eight", "nine", "ten", "eleven"]
  (denominator, part) = each(
    (2, "half"),
    (3, "third"),
    (4, "quarter"),
    (5, "fifth"),
    (6, "sixth"),
    (7, "seventh"),
    (8, "eighth"),
    (9, "ninth"),
    (10, "tenth"),
    (11, "eleventh"),
    (12, "twelfth"),
  )
  expect fraction_words(Fraction { numerator: 1, denominator }) == "one {part}"
  for numerator in 2..denominator {
    expect fraction_words(Fraction { numerator, denominator }) == "{counts[numerator - 1]} {part}s"
  }
}

expect fraction_words(Fraction { numerator: 3, denominator: 13 }) == "3/13"

test "the glossary says what each basis means" {
  expect glossary
    == `An "original herd" is that person's herd at the very start. `
      + `"What remains" is all that's in the herd at that moment.`
}
