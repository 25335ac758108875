import ./examples { people }
import ./maker
import ./plot { Level }

test "the page has the answer, every step and every bar's total" (level: Level, seed: u32) {
  answers = key.explain(maker.make(level, seed), people())
  words = examples.words_of(draw(answers, "title", "footer"))
  expect words.contains(answers.answer)
  for step in answers.steps {
    expect words.contains(step.heading) and words.contains(step.lines.join(" "))
    expect step.bars.all(bar => words.contains("{bar.label}: {step.in_words(bar.total())}"))
  }

  expect answers.check.all(row => words.contains(row.join(" ")))
}
