import ./amount { Amount }
import ./drawing { Shape, bars_drawn }
import ./examples { people }
import ./key
import ./level { Level }
import ./maker
import ./step { Kind, Piece }

fn step_of(bars: List<Bar>, box_size: Int, kind: Kind = :undoing) -> Step {
  Step { kind, heading: "", lines: [], bars, box_size }
}

test "a bar's cells are its boxes and its animals, end to end" {
  pieces: List<Piece> = [
    Piece { amount: Amount { boxes: 2, animals: 3 } },
    Piece { amount: Amount { boxes: 1 }, fate: :put_back },
  ]
  bar = Bar { hand: 0, label: "", pieces }
  step = step_of([bar], box_size: 5)
  expect cells(bar, step).map(cell => "{cell.from}-{cell.to} {cell.label} {cell.fate}")
    == ["0-5 ? stays", "5-10 ? stays", "10-13 3 stays", "13-18 ? put_back"]
}

test "every cell is wide enough to see" (level: Level, seed: u32) {
  for step in key.explain(maker.make(level, seed), people()).steps {
    across = ruler_for(step, 0).across
    for bar in step.bars {
      expect bar.pieces.all(piece => piece.amount.can_be_drawn())
      expect cells(bar, step).all(cell => (cell.to - cell.from) * width / across >= 4)
    }
  }
}

// A cell as a reader sees it. Its fate is what the legend says of a cell that looks like that.
data Seen { left: Int, right: Int, fate: Fate, is_striped: Bool, number: Text = "" }

// A bar as a reader sees it. `dividers` are where the heavy lines cross it.
data SeenBar { caption: Text, cells: List<Seen>, dividers: List<Int> }

const left_edge = 400

fn look(outline: Shape) -> Text { "{outline.get("fill")} {outline.get("stroke-dasharray")}" }

// The legend's samples, each with what's drawn after it.
fn legend_drawn(has_boxes: Bool) -> List<List<Shape>> {
  shapes = drawing.shapes_drawn(sheet => draw_legend(edit sheet, has_boxes))
  drawing.sections(shapes, shape => shape.is_cell())
}

// Looks a cell up in the legend, whose sample of what stays has the first herder's tint.
fn fate_in_legend(outline: Shape, hand: Int) -> Fate {
  if hand != 0 and outline.get("fill") == pictures.tint(0) { panic("each herder has a tint") }
  wanted = look(outline).replace(pictures.tint(hand), pictures.tint(0))
  legend = legend_drawn(false)
  [entry] = legend.filter(entry => look(entry[0]) == wanted) else panic("one entry looks like it")
  match entry[1].text[..] {
    "stays in the herd" => :stays
    "is put back" => :put_back
    "is taken off" => :taken_off
    else => panic("the legend says what happens to a cell")
  }
}

// What a label such as "12 parts of 1" or "3 parts of (2 boxes + 1)" says is in each cell.
fn marks_in(label: Str) -> List<Text> {
  numbers = label.replace("(", "").replace(")", "").words().filter_map(word => word.to_int())
  part: List<Text> = match numbers[1..] {
    [animals] => ["{animals}"]
    [boxes, animals] => List.filled_by(boxes, _ => copy "?") + ["{animals}"]
    else => panic("the label says what a part is")
  }

  List.filled(numbers[0], part).flat_map(marks => marks)
}

fn read_bar(shapes: [Shape], hand: Int) -> SeenBar {
  if shapes[0].get("fill") != pictures.color(hand) { panic("a caption has its herder's color") }

  var seen = List<Seen>()
  for outline in shapes.filter(shape => shape.is_cell()) {
    place = ["x", "y", "width", "height"].map(name => outline.number(name))
    is_striped = shapes.any(shape => {
      shape.is_stripes() and ["x", "y", "width", "height"].map(name => shape.number(name)) == place
    })

    (left, right) = (place[0], place[0] + place[2])
    var cell = Seen { left, right, fate: fate_in_legend(outline, hand), is_striped }

    // A cell's number is in it or just below it.
    for shape in shapes[1..] {
      if shape.tag != "text" or shape.text.contains("parts of") { continue }
      if not (left < shape.number("x") < right) { continue }
      if place[1] < shape.number("y") <= place[1] + place[3] + 12 { cell.number.add(shape.text) }
    }

    seen.push(cell)
  }

  // Or else it's in the label that's right below a bracket.
  for at, bracket in shapes {
    [from, _, _, y, to, ..] = bracket.numbers("points") else continue
    label = shapes[at + 1].bounds()
    is_by_it = y < label.y < y + 5 and label.x < (from + to) / 2 < label.x + label.width
    if not is_by_it or label.x < left_edge or label.x + label.width > left_edge + width {
      panic("a label is by its bracket, and in the diagram")
    }

    var marks = marks_in(shapes[at + 1].text).reversed()
    for edit cell in seen {
      if from <= cell.left and cell.right <= to {
        cell.number.add(marks.pop() else panic("the label has enough parts"))
      }
    }

    if not marks.is_empty() { panic("the label has too many parts") }
  }

  dividers = shapes.filter(shape => shape.tag == "path").map(line => line.numbers("d")[0])
  SeenBar { caption: shapes[0].text, cells: seen, dividers }
}

fn read_bars(step: Step) -> List<SeenBar> {
  shapes = bars_drawn(step, left_edge)
  runs = drawing.sections(shapes, shape => shape.get("font-weight") == "bold")
  List.filled_by(runs.size, at => read_bar(runs[at], step.bars[at].hand))
}

fn Seen.summary(self) -> Text {
  "{@left - left_edge}-{@right - left_edge} {@number} {@fate}{if @is_striped { " box" } else { "" }}"
}

test "bars are drawn to one scale, and each cell shows what it holds" {
  kind = each(Kind.undoing, Kind.measuring)
  longer: List<Piece> = [
    Piece { amount: Amount { boxes: 2, animals: 3 } },
    Piece { amount: Amount { boxes: 1, animals: 12 }, fate: :put_back },
  ]
  shorter: List<Piece> = [
    Piece { amount: Amount { animals: 7 } },
    Piece { amount: Amount { animals: 4 }, fate: :taken_off },
  ]
  bars: List<Bar> = [
    Bar { hand: 0, label: "Amira", pieces: longer },
    Bar { hand: 1, label: "Bashir", pieces: shorter },
  ]

  // The longer bar has 33 animals, so each is 10 wide.
  seen = read_bars(step_of(bars, 6, kind))
  box = if kind == :measuring { "6" } else { "?" }
  expect seen.map(bar => bar.caption) == ["Amira: 3 boxes + 15", "Bashir: 7"]
  expect seen[0].cells.map(cell => cell.summary()) == [
    "0-60 {box} stays box",
    "60-120 {box} stays box",
    "120-150 3 stays",
    "150-210 {box} put_back box",
    "210-330 12 put_back",
  ]
  expect seen[1].cells.map(cell => cell.summary()) == ["0-70 7 stays", "70-110 4 taken_off"]
  expect seen.map(bar => bar.dividers) == [[left_edge + 150], [left_edge + 70]]
}

test "a number that's too wide for its cell goes below it, clear of its neighbor" {
  pieces = [1, 1, 45].map(animals => Piece { amount: Amount { animals } })
  bars: List<Bar> = [Bar { hand: 0, label: "Amira", pieces }, Bar { hand: 1, label: "", pieces }]
  step = step_of(bars, box_size: 1)
  texts = bars_drawn(step).filter(shape => shape.tag == "text")
  [_, first, second, inside, next_caption, ..] = texts else panic("each cell has a number")
  expect [inside.text, first.text, second.text] == ["45", "1", "1"]
  expect first.number("y") == second.number("y") >= inside.number("y") + 17
  expect 0 < first.number("x") < 7 and second.number("x") >= first.number("x") + 9
  expect next_caption.number("y") >= first.number("y") + 11
}

test "equal cells have one label where a number would otherwise leave its cell" {
  (one, mixed) = (Amount { animals: 1 }, Amount { boxes: 1, animals: 1 })
  cases: List<(List<Amount>, Str)> = [
    ([Amount { animals: 70 }, one, one], "70|2 parts of 1"),
    (List.filled(12, mixed), "12 parts of (1 box + 1)"),
    ([Amount { animals: 71 }, one], "71|1"),
    (List.filled(3, Amount { animals: 2 }), "2|2|2"),
  ]
  longer = Bar { hand: 1, label: "", pieces: [Piece { amount: Amount { animals: 72 } }] }
  for (amounts, words) in cases {
    bar = Bar { hand: 0, label: "", pieces: amounts.map(amount => Piece { amount }) }
    step = step_of([bar, longer], box_size: 1)
    shapes = bars_drawn(step)
    numbers = shapes.filter(shape => shape.get("text-anchor") == "middle").map(shape => shape.text)
    expect numbers.join("|") == "{words}|72"
  }
}

test "an empty herd has no cells, and says so" {
  bar = Bar { hand: 0, label: "Amira", pieces: [Piece { amount: Amount {} }] }
  step = step_of([bar], box_size: 1)
  expect bars_drawn(step).map(shape => shape.text)
    == ["Amira: 0", "(no bar, since the herd is empty)"]
}

// Whether `drawn` is as long as `animals` should be, to the nearest dot, if `across` fill 330 dots.
fn is_to_scale(drawn: Int, animals: Int, across: Int) -> Bool {
  (drawn * across - animals * 330).abs() < across
}

fn expect_true_bars(step: Step) {
  seen = read_bars(step)
  expect seen.size == step.bars.size

  lengths = step.bars.map(bar => bar.pieces.sum(piece => piece.amount.value(step.box_size)))
  across = max(lengths.max() else 0, 15)
  for at, bar in step.bars {
    var next = 0, edge = left_edge, piece_ends = List<Int>()
    for piece in bar.pieces {
      var holdings = List.filled(piece.amount.boxes, step.box_size)
      if piece.amount.animals > 0 { holdings.push(piece.amount.animals) }
      for index, holds in holdings {
        cell = seen[at].cells[next]
        expect cell.left == edge and is_to_scale(cell.right - cell.left, holds, across)
        expect cell.fate == piece.fate and cell.is_striped == (index < piece.amount.boxes)

        // Only a box that has no number yet, and is too narrow for any mark, may be left blank.
        shown: Text = if cell.is_striped and step.kind == :undoing { "?" } else { "{holds}" }
        may_be_blank = shown == "?" and cell.right - cell.left < 8
        expect cell.number == shown or (may_be_blank and cell.number == "")
        next += 1
        edge = cell.right
      }

      piece_ends.push(edge)
    }

    expect seen[at].cells.size == next
    expect seen[at].dividers == piece_ends[..piece_ends.size - 1]
  }
}

test "every bar of a key is drawn as its pieces say" (level: Level, seed: u32) {
  for step in key.explain(maker.make(level, seed), people()).steps { expect_true_bars(step) }
}

// Draws a bar beside a longer one of each size, up to the largest herd with a loan.
fn expect_true_at_any_scale(amounts: [Amount], kind: Kind) {
  bar = Bar { hand: 0, label: "Amira", pieces: amounts.map(amount => Piece { amount }) }
  box_size = each(1, 2)
  for animals in 40..=74 {
    longer = Bar { hand: 1, label: "Bashir", pieces: [Piece { amount: Amount { animals } }] }
    step = step_of([bar, longer], box_size, kind)
    if length(bar, step) > animals { continue }
    expect_true_bars(step)

    var sheet = Page.new(:a4)
    draw(edit sheet, left_edge, step)
    expect drawing.misplaced_text(sheet.finish("", "")) == []
  }
}

test "at any scale, each of a share's equal parts has its number" {
  part = Amount { boxes: each(0, 1, 2), animals: each(1, 2) }
  expect_true_at_any_scale(List.filled(each(2..=12), part), :undoing)
}

test "at any scale, what stays and what's moved each have their number" {
  stays = Amount { boxes: each(0, 1, 3), animals: each(1, 2, 39, 70) }
  moved = each(Amount { animals: 1 }, Amount { animals: 2 }, Amount { boxes: 1 })
  expect_true_at_any_scale([stays, moved], :undoing)
}

test "at any scale, each unit has its number" {
  expect_true_at_any_scale([Amount { boxes: each(1..=4), animals: each(0, 1, 2, 50) }], :measuring)
}

test "the legend explains the stripes only if there are boxes" {
  has_boxes = each(false, true)
  legend = legend_drawn(has_boxes)
  striped = legend.filter(entry => entry.any(shape => shape.is_stripes()))
  words = striped.flat_map(entry => entry[2..].map(shape => shape.text))
  expect words == if has_boxes { ["equal boxes or units, not known at first"] } else { [] }
}

test "the legend has a sample of a box of each fate, with the bars' own stripes" {
  pieces: List<Piece> = [Piece { amount: Amount { boxes: 1 }, fate: each(Fate.all) }]
  step = step_of([Bar { hand: 0, label: "", pieces }], box_size: 1)
  [box] =
    drawing.sections(bars_drawn(step), shape => shape.is_cell()) else panic("there's one cell")
  legend = legend_drawn(true)
  expect legend.any(entry => {
    look(entry[0]) == look(box[0]) and entry[1].get("fill") == box[1].get("fill")
  })
}

test "in gray, the cell that Bashir puts back in hard riddle 1 isn't like the two that stay" {
  step = key.explain(maker.make(:hard, 1), people()).steps[2]
  expect step.heading == "Undo event 6"
  [_, stays, _, put_back, ..] =
    bars_drawn(step).filter(shape => shape.is_cell()) else panic("the second bar has three cells")
  expect (drawing.gray(stays.get("fill")) - drawing.gray(put_back.get("fill"))).abs() >= 64
}
