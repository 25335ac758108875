import ./cast { Animal }
import ./examples { people, share }
import ./maker
import ./plot { Level }

test "the whole story is on one A4 page" (level: Level, seed: u32, animal: Animal) {
  puzzle = maker.make(level, seed).puzzle
  chosen = cast.choose(seed, animal)
  svg = draw(puzzle, chosen, "footer")
  expect svg.contains("viewBox=\"0 0 794 1123\"")

  words = examples.words_of(svg)
  telling = wording.tell(puzzle, chosen)
  for sentence in [telling.opening, telling.question] + telling.events + telling.facts {
    expect words.contains(sentence)
  }
}

test "a sketch says what its fraction is of" {
  puzzle = Puzzle {
    herders: 1,
    events: [share(0, 1, (1, 2), :original), share(0, 2, (2, 3), :remaining, extra: 2)],
    facts: [:has(0, 1)],
  }

  words = examples.words_of(draw(puzzle, people(), "footer"))
  expect words.contains("1/2 of the original") and words.contains("2/3 of what remains and 2 more")
}
