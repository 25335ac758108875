import ./cast { Animal }
import ./drawing { Shape }
import ./examples { borrow, double, gift, people, repay, share }
import ./level { Level }
import ./maker
import ./story { Hand }

test "the whole story is on one page, at its full size" (level: Level, seed: u32, animal: Animal) {
  puzzle = maker.make(level, seed).puzzle
  chosen = cast.choose(seed, animal)
  (paper, view) = each((Paper.a4, "0 0 794 1123"), (Paper.letter, "-11 0 816 1056"))
  svg = draw(puzzle, chosen, "footer", paper)
  expect svg.contains("viewBox=\"{view}\"")
  expect drawing.misplaced_text(svg) == []

  words = drawing.words_of(svg)
  telling = wording.tell(puzzle, chosen)
  for sentence in [telling.opening, telling.question] + telling.events + telling.facts {
    expect words.contains(sentence)
  }
}

test "a sketch says what its fraction is of" {
  puzzle = Puzzle {
    herders: 1,
    events: [share(0, 1, (1, 2), :original), share(0, 2, (2, 3), :remaining, extra: 2)],
    facts: [:has(0, 1)],
  }

  words = drawing.words_of(draw(puzzle, people(), "footer", :a4))
  expect words.contains("1/2 of the original") and words.contains("2/3 of what remains and 2 more")
}

// An event's row as a reader sees it. A figure is its initial and its color, or else "trader".
data Row { number: Text, sentence: Text, at_tail: Text, at_head: Text, captions: List<Text> }

// The shapes whose text is at this size, on or between two lines across the page.
fn texts_between(shapes: [Shape], size: Int, top: Int, bottom: Int) -> List<Shape> {
  shapes.filter(shape => shape.is_text(size) and top < shape.number("y") <= bottom)
}

fn joined(lines: [Shape]) -> Text { lines.map(line => line.text).join(" ") }

// Who stands within reach of the point.
fn figure_near(shapes: [Shape], x: Int, y: Int) -> Text {
  for at, shape in shapes {
    [figure_x, feet] = shape.numbers("transform") else continue
    if (figure_x - x).abs() > 20 or not (feet - 40 < y < feet) { continue }
    mark = shapes.first_where(text => {
      text.tag == "text" and text.number("x") == figure_x and (text.number("y") - feet).abs() <= 10
    }) else panic("a figure has a mark")

    return if mark.text == "trader" { "trader" } else { "{mark.text} {shapes[at + 1].get("fill")}" }
  }

  "nobody"
}

// Reads the rows from top to bottom. Each is found by its arrow, and goes by where things are
// drawn, and not by their order in the file.
fn read_rows(svg: Str) -> List<Row> {
  shapes = drawing.shapes_of(svg)
  arrows = shapes.filter(shape => shape.get("d").contains("H") and shape.get("fill") == "none")
  arrows.sorted_by(arrow => arrow.numbers("d")[1]).map(arrow => {
    [tail, y, head, back, _, forth, _, back_again, _] =
      arrow.numbers("d") else panic("it's an arrow")

    // The barbs meet at the head, and trail toward the tail.
    if back + forth != 0 or back_again != back or back.sign() != (tail - head).sign() {
      panic("an arrow points one way")
    }

    (top, bottom) = (y - 30, y + 30)
    words = texts_between(shapes, 13, top, y) + texts_between(shapes, 11, y, bottom)
    Row {
      number: joined(texts_between(shapes, 15, top, bottom)),
      sentence: joined(texts_between(shapes, 16, top, bottom)),
      at_tail: figure_near(shapes, tail, y),
      at_head: figure_near(shapes, head, y),
      captions: words.filter(text => tail < text.number("x") < head).map(text => text.text),
    }
  })
}

fn figure_of(hand: Hand, chosen: Cast) -> Text { "{chosen.name(hand)[..1]} {pictures.color(hand)}" }

test "each kind of event has its sketch" {
  events: List<Event> = [
    gift(1, 0, 3),
    double(0, 1),
    borrow(1, 2),
    share(1, 2, (2, 5), :remaining, borrowed: 2),
    repay(1, 2),
    share(0, 3, (1, 8), :original, extra: 4),
    share(0, 1, (3, 4), :remaining),
  ]
  rows =
    read_rows(draw(Puzzle { herders: 2, events, facts: [:has(0, 1)] }, people(), "footer", :a4))
  expect rows.map(row => "{row.at_tail[..1]} to {row.at_head[..1]}: {row.captions.join("|")}") == [
    "B to A: 3 camels|a gift",
    "A to B: as many again|doubles the herd",
    "t to B: 2 camels|borrowed",
    "B to C: 2/5 of what remains|counting the loan",
    "B to t: 2 camels|returned",
    "A to D: 1/8 of the original|and 4 more",
    "A to B: 3/4 of what remains|",
  ]
}

test "each arrow runs from the herd that shrinks to the one that grows, beside its sentence" (
  level: Level,
  seed: u32,
) {
  made = maker.make(level, seed)
  chosen = cast.choose(seed, none)
  rows = read_rows(draw(made.puzzle, chosen, "footer", :a4))
  expect rows.size == made.puzzle.events.size
  for at, row in rows {
    var giver: Text = "trader", receiver: Text = "trader"
    for hand in 0..story.max_hands {
      change = made.stages[at + 1].herds[hand] - made.stages[at].herds[hand]
      if change < 0 { giver = figure_of(hand, chosen) }
      if change > 0 { receiver = figure_of(hand, chosen) }
    }

    expect row.at_tail == giver and row.at_head == receiver
    expect row.number == "{at + 1}"
    expect row.sentence == wording.event_sentence(made.puzzle.events[at], chosen)
  }
}

test "the banner names each figure, and only the herders get a blank to fill in" {
  events: List<Event> = [gift(0, 2, 3), gift(1, 3, 2)]
  svg = draw(Puzzle { herders: 2, events, facts: [:has(0, 1)] }, people(), "footer", :a4)
  shapes = drawing.shapes_of(svg)
  names = shapes.filter(shape => shape.is_text(12) and people().names.has(shape.text))
  expect joined(names) == "Amira Bashir Chen Dalia"
  for hand, name in names {
    expect figure_near(shapes, name.number("x"), name.number("y") - 30) == figure_of(hand, people())
  }

  expect drawing.words_of(svg).contains("each have at the start? Amira Bashir {wording.glossary}")
}

// The top and the bottom of the working space, if there is one.
fn work_space(level: Level, seed: u32, paper: Paper) -> (Int, Int)? {
  svg = draw(maker.make(level, seed).puzzle, cast.choose(seed, none), "footer", paper)
  shapes = drawing.shapes_of(svg)
  frame = try shapes.first_where(shape => shape.tag == "rect" and shape.get("fill") == "none")
  (frame.number("y"), frame.number("y") + frame.number("height"))
}

test "the working space takes the room that's left on the paper" (level: Level, seed: u32) {
  (top, bottom) = work_space(level, seed, :a4) else panic("A4 always has room")
  expect bottom == 1067
  expect work_space(level, seed, :letter) == if top <= 920 { some((top, 1000)) } else { none }
}

expect work_space(:hard, 1, :letter) is none
expect work_space(:hard, 3, :letter) is not none

fn longest_page(named: Cast, paper: Paper, has_spare_fact: Bool = false) -> Text {
  draw(examples.longest_puzzle(has_spare_fact), named, "footer", paper)
}

fn expect_room_for(named: Cast, paper: Paper) {
  svg = longest_page(named, paper, has_spare_fact: each(false, true))
  expect drawing.misplaced_text(svg) == []

  shapes = drawing.shapes_of(svg)
  for line in shapes.filter(shape => shape.tag == "text").map(line => line.bounds()) {
    expect margin <= line.x and line.x + line.width <= page.right
  }

  names = shapes.filter(shape => shape.is_text(12) and named.names.has(shape.text))
  expect names.map(name => name.text) == named.names
  for hand, name in names {
    expect figure_near(shapes, name.number("x"), name.number("y") - 35)
      == "{named.name(hand).char_list()[0]} {pictures.color(hand)}"
  }

  // The facts are inside their panel, and each herder has a blank that's clear of every name.
  panel = shapes.find_where(shape => shape.get("fill") == page.sand) else panic("there's a panel")
  question = shapes.find_where(shape => shape.is_text(17)) else panic("there's a question")
  bottom = shapes[panel].number("y") + shapes[panel].number("height")
  expect shapes[panel + 1..question].all(fact => fact.number("y") + 8 < bottom)

  blanks = shapes[question..].filter(shape => shape.get("stroke") == page.ink)
  herders = shapes[question..].filter(shape => shape.is_text(16))
  expect blanks.size == 3
  for blank in blanks {
    [from, y, to] = blank.numbers("d") else panic("a blank is a line")
    room = Box { x: from, y: y - 16, width: to - from, height: 16 }
    expect room.width >= 50 and to <= page.right
    expect not herders.any(name => drawing.overlap(name.bounds(), room))
  }
}

test "the widest names have room" { expect_room_for(examples.widest_people(), each(Paper.all)) }

test "any mix of names has room" (sizes: [u8; 6], widths: [u8; 6], paper: Paper) {
  expect_room_for(examples.people_named(sizes, widths), paper)
}

test "a story is shrunk only on a paper that's too short for it" {
  view = drawing.shapes_of(longest_page(people(), :a4))[0].numbers("viewBox")
  expect view == [0, 0, 794, 1123]

  // What's last on a shrunk page is the glossary, just above the footer.
  shapes = drawing.shapes_of(longest_page(examples.widest_people(), :letter))
  [.., glossary, footer] = shapes else panic("the page has text")
  expect shapes[0].numbers("viewBox")[3] > 1056
  expect wording.glossary.ends_with(glossary.text)
  expect footer.number("y") - glossary.number("y") <= 30
}

test "a sketch says that it counts the loan, beside any extra" {
  (event, words) = each(
    (
      share(0, 2, (1, 3), :original, 2, borrowed: 1),
      "1/3 of the original|counting the loan|and 2 more",
    ),
    (share(0, 2, (1, 9), :original, borrowed: 1), "1/9 of the original|counting the loan"),
    (double(1, 0, borrowed: 2), "as many again|doubles the herd|counting the loan"),
  )
  svg = draw(Puzzle { herders: 2, events: [event], facts: [:has(0, 1)] }, people(), "footer", :a4)
  expect read_rows(svg)[0].captions.join("|") == words
}

// The widest share, or else a doubling.
fn any_transfer(basis: story.Basis?, extra: Size, borrowed: Size) -> Event {
  if basis is some(of) {
    share(0, 2, (11, 12), of, extra, borrowed)
  } else {
    double(1, 0, borrowed)
  }
}

test "every sketch has just the loan and the extra that its sentence has, in the room for them" {
  extra = each(0, 1, 72)
  event = any_transfer(each(none, some(:original), some(:remaining)), extra, each(0, 1, 2))
  named = each(people(), examples.widest_people())
  svg = draw(Puzzle { herders: 2, events: [event], facts: [:has(0, 1)] }, named, "footer", :a4)
  expect drawing.misplaced_text(svg) == []

  sentence = wording.event_sentence(event, named)
  captions = read_rows(svg)[0].captions
  expect captions.has("counting the loan") == sentence.contains("borrowed")
  expect captions.has("and {extra} more") == sentence.contains(" more from ")

  // The words below the arrow are between the figures, and above where the next row would begin.
  shapes = drawing.shapes_of(svg)
  arrow = shapes.first_where(shape => shape.get("d").contains("H") and shape.get("fill") == "none")
    else panic("there's an arrow")
  [tail, y, head, ..] = arrow.numbers("d") else panic("an arrow has ends")
  for line in shapes.filter(shape => shape.is_text(11)).map(shape => shape.bounds()) {
    expect tail <= line.x and line.x + line.width <= head
    expect y + 4 < line.y and line.y + line.height < y + 30
  }
}
