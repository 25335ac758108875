import ./cast { Cast }
import ./drawing
import ./examples { parsed, people }
import ./fitting
import ./level { Level }
import ./maker
import ./riddle { Riddle }

test "the page has the answer, every step and every bar's total" (
  level: Level,
  seed: u32,
  paper: Paper,
) {
  answers = key.explain(maker.make(level, seed), people())
  words = drawing.words_of(draw(answers, "title", "footer", paper))
  expect words.contains(answers.answer)
  for step in answers.steps {
    expect words.contains(step.heading) and words.contains(step.lines.join(" "))
    expect step.bars.all(bar => words.contains("{bar.label}: {step.in_words(bar.total())}"))
  }

  expect answers.check.all(row => words.contains(row.join(" ")))
}

test "each step has its own recap and bars, and nothing is written over" (
  level: Level,
  seed: u32,
  paper: Paper,
) {
  answers = key.explain(maker.make(level, seed), cast.choose(seed, none))
  svg = draw(answers, "title", "footer", paper)
  expect drawing.misplaced_text(svg) == []

  // A rule is drawn above each step, and above the table.
  shapes = drawing.shapes_of(svg)
  rules = shapes.filter(shape => shape.get("stroke") == page.rule_color)
  tops = rules.map(rule => rule.numbers("d")[1])
  expect tops.size == answers.steps.size + 1

  placed = shapes.filter(shape => shape.get("y") != "")
  for at, step in answers.steps {
    own = placed.filter(shape => tops[at] < shape.number("y") < tops[at + 1])
    recap = own.filter(shape => shape.get("font-style") == "italic").map(line => line.text)
    expect own[0].text == step.heading and recap.join(" ") == step.recap

    cells = own.filter(shape => shape.is_cell()).map(cell => cell.bounds())
    expect cells.size == step.bars.sum(bar => {
      bar.pieces.sum(piece => piece.amount.boxes + min(piece.amount.animals, 1))
    })

    sentences = own.filter(shape => shape.is_text(body.size)).map(line => line.bounds())
    for cell in cells {
      expect cell.x + cell.width <= page.right and cell.y + cell.height < tops[at + 1]
      expect not sentences.any(line => drawing.overlap(line, cell))
    }
  }

  // The stripes of a box are defined, and the legend explains them if any are drawn.
  patterns = shapes.filter(shape => shape.tag == "pattern").map(shape => "url(#{shape.get("id")})")
  stripes = placed.filter(shape => shape.is_stripes())
  expect stripes.all(shape => patterns.has(shape.get("fill")))
  expect stripes.any(shape => shape.number("y") < tops[0])
    == stripes.any(shape => shape.number("y") > tops[0])
}

// The lines of working beside the bars, from top to bottom.
fn working_of(level: Level, seed: u32) -> List<Text> {
  svg = draw(key.explain(maker.make(level, seed), cast.choose(seed, none)), "title", "footer", :a4)
  drawing.shapes_of(svg).filter(shape => shape.is_text(body.size)).map(line => line.text)
}

test "a sum that doesn't fit at the end of a line moves whole to the next" {
  expect working_of(:easy, 1).any(line => line.contains("9 ÷ 3 = 3."))
  expect working_of(:hard, 1).any(line => line.contains("(2 boxes + 16) ÷ 2 = 1 box + 8."))
}

// Whether a word can be part of a sum or an amount. It may begin or end a bracket.
fn is_arithmetic(word: Str) -> Bool {
  bare = word.trim_prefix("(").trim_suffix(")")
  bare.to_int() is not none
    or bare is "+" | "−" | "×" | "÷" | "=" | "equal" | "box" | "boxes" | "unit" | "units"
}

test "no line of working breaks inside a sum or an amount" (level: Level, seed: u32) {
  lines = working_of(level, seed)
  for at in 1..lines.size {
    // A word with punctuation after it can end a sum, but the sum can't go on from there.
    last = lines[at - 1].words().last() else panic("no line is empty")
    first = lines[at].words().first() else panic("no line is empty")
    goes_on = is_arithmetic(first.trim_suffix(".").trim_suffix(",").trim_suffix(":"))
    if is_arithmetic(last) and goes_on { panic("a line breaks in {last} {first}") }
  }
}

// No herd needs more than two digits, so no real sum is wider than this one.
test "the widest sum has a line to itself, and stops short of the bars" {
  sum = "(88 boxes + 88) − (88 boxes + 88) = 88 boxes + 88."
  var step = key.explain(maker.make(:easy, 1), people()).steps[0]
  step.lines = ["Amira had {sum}"]
  svg = draw(Key { steps: [step], answer: "", check: [] }, "title", "footer", :a4)
  lines = drawing.shapes_of(svg).filter(shape => shape.is_text(body.size))
  expect lines.map(line => line.text) == ["Amira had", sum]
  expect lines[1].bounds().x + lines[1].bounds().width < page.right - diagram.width
}

fn expect_room_for(named: Cast, paper: Paper) {
  puzzle = examples.longest_puzzle(has_spare_fact: each(false, true))
  made = Riddle.of(puzzle, [59, 36, 12, 0, 0, 0]) else panic("it's a riddle")
  answers = key.explain(made, named)
  svg = draw(answers, "{named.name(0)} and the Borrowed Camels", "footer", paper)
  expect drawing.misplaced_text(svg) == []

  // Each of the table's numbers is right below its heading.
  shapes = drawing.shapes_of(svg)
  cells = shapes.filter(shape => shape.is_text(12) and shape.get("text-anchor") == "middle")
  for column, title in answers.check[0][1..] {
    own = cells.filter(cell => cell.number("x") == cells[column].number("x"))
    expect own.map(cell => cell.text) == answers.check.map(row => row[column + 1])
    expect own[0].text == title and own[0].number("x") < page.right - 30
  }
}

test "the widest names have room" { expect_room_for(examples.widest_people(), each(Paper.all)) }

test "any mix of names has room" (sizes: [u8; 6], widths: [u8; 6], paper: Paper) {
  expect_room_for(examples.people_named(sizes, widths), paper)
}

test "the narrowest cells of a teacher's story can be seen, and their numbers have room" {
  lines = each(
    "herder Al 12|herder Bo 61|Bo takes 11/12 of Al's original|Al gives Cy 1|Bo gives Cy 72",
    "herder Al 72|herder Bo 6|Bo takes 1/12 of Al's original and 60 more|Al gives Cy 6",
    "herder Al 24|herder Bo 70|Cy takes 1/8 of Al's original|Cy takes 5/12 of Al's original",
    "herder Al 24|herder Bo 60|Bo doubles Al|Cy takes 11/12 of Al's original and 25 more",
  )
  made = fitting.make(parsed(lines), :hard, each(1, 2, 3))
  svg = draw(key.explain(made, examples.widest_people()), "title", "footer", each(Paper.all))
  expect drawing.misplaced_text(svg) == []

  cells = drawing.shapes_of(svg).filter(shape => shape.is_cell())
  expect cells.all(cell => cell.number("width") >= 4)
}

test "an empty herd that's called 1 unit has no bar" {
  own = parsed("herder Al 9|herder Bo 7|Al gives Cy 9|tell Bo|tell total")
  answers = key.explain(fitting.make(own, :easy, 1), people())
  svg = draw(answers, "title", "footer", each(Paper.all))
  expect drawing.misplaced_text(svg) == []
  expect drawing.words_of(svg)
    .contains("Amira at the end: 1 unit (no bar, since the herd is empty) Bashir at the end: 7 7")
}

test "twelve cells of 1 beside a herd of 67 have one label" {
  own = parsed("herder Omar 12|herder Zoë 60|Zoë takes 7/12 of Omar's original")
  named = people().with_names(own.names)
  svg = draw(key.explain(fitting.make(own, :hard, 1), named), "title", "footer", each(Paper.all))
  expect drawing.misplaced_text(svg) == []
  expect drawing.words_of(svg).contains("Omar before: 12 12 parts of 1 Zoë before: 60")
}
