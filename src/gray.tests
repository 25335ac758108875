// Looks at the bars as a black-and-white printer shows them, going only by what's in the SVG.
import ./amount { Amount }
import ./diagram
import ./drawing { Shape, bars_drawn, gray }
import ./examples { people }
import ./key
import ./level { Level }
import ./maker
import ./page { Box }
import ./step { Bar, Fate, Piece, Step }
import ./story { max_hands }

// How far apart two grays have to be, on the scale to 255.
const apart_alone = 64
const apart_with_dashes = 30  // If just one of the two cells has a dashed outline.
const apart_for_lines = 48
const apart_for_numbers = 128

// A bar of one cell, on the scale of the largest herd, where an animal is under 5 dots wide.
fn one_cell(hand: Int, fate: Fate, is_box: Bool, size: Int) -> List<Shape> {
  amount = if is_box { Amount { boxes: 1 } } else { Amount { animals: size } }
  largest = Amount { animals: Level.hard.largest_herd }
  bars: List<Bar> = [
    Bar { hand, label: "", pieces: [Piece { amount, fate }] },
    Bar { hand, label: "", pieces: [Piece { amount: largest }] },
  ]
  bars_drawn(Step { kind: :measuring, heading: "", lines: [], bars, box_size: size })
}

// The grays that are left inside an area once the shapes have been drawn on white paper.
fn grays_in(area: Box, shapes: [Shape]) -> List<Int> {
  var grays: List<Int> = [255]
  for shape in shapes {
    if shape.tag != "rect" { continue }
    box = shape.bounds()
    if not drawing.overlap(box, area) { continue }

    if shape.get("fill").strip_prefix("url(#") is some(id) {
      defined = drawing.shapes_of(diagram.stripes.xml())
      at = defined.find_where(pattern => "{pattern.get("id")})" == id) else panic("{id} is defined")
      grays.append(grays.map(below => striped(below, defined[at], defined[at + 1])))
    } else {
      if covers(box, area) { grays.clear() }
      grays.push(gray(shape.get("fill")))
    }
  }

  grays
}

fn covers(box: Box, area: Box) -> Bool {
  box.x <= area.x <= box.x + box.width - area.width
    and box.y <= area.y <= box.y + box.height - area.height
}

// The gray of a pattern's stripe, where it's drawn over another gray.
fn striped(below: Int, pattern: Shape, stripe: Shape) -> Int {
  thickness = stripe.get("stroke-width").to_float() else panic("a stripe has a width")
  spacing = F64(pattern.number("width"))
  if not (1.0 <= thickness <= spacing / 3.0) { panic("stripes show, and leave most of the fill") }

  opacity = stripe.get("stroke-opacity").to_float() else 1.0
  below + (F64(gray(stripe.get("stroke")) - below) * opacity).to_int_clamped(-255, 255)
}

// `stripes` has the gray of each pattern that's drawn over the fill.
data Look { fill: Int, stripes: List<Int>, outline: Int, is_dashed: Bool }

// The first cell, as it looks above its number.
fn look_of(shapes: [Shape]) -> Look {
  cell = shapes.first_where(shape => shape.is_cell()) else panic("there's a cell")
  grays = grays_in(Box { ..cell.bounds(), height: 4 }, shapes)
  Look {
    fill: grays[0],
    stripes: grays[1..],
    outline: gray(cell.get("stroke")),
    is_dashed: not cell.numbers("stroke-dasharray").is_empty(),
  }
}

test "in gray, no cell looks like one with another fate, whoever's they are" {
  size = each(1, 2, 12)
  var looks = List<(Fate, Look)>()
  for hand in 0..max_hands {
    for fate in Fate.all {
      for is_box in [false, true] {
        looks.push((fate, look_of(one_cell(hand, fate, is_box, size))))
      }
    }
  }

  for (fate, look) in looks {
    for (other_fate, other) in looks {
      if fate == other_fate { continue }
      needed = if look.is_dashed == other.is_dashed { apart_alone } else { apart_with_dashes }
      expect (look.fill - other.fill).abs() >= needed
    }
  }
}

test "in gray, a box is told from a plain count, and a cell from its neighbor" {
  (hand, fate, size) = (each(0..max_hands), each(Fate.all), each(1, 2, 12))
  plain = look_of(one_cell(hand, fate, false, size))
  box = look_of(one_cell(hand, fate, true, size))
  expect plain.stripes == [] and box.stripes.size == 1
  expect (box.stripes[0] - box.fill).abs() >= apart_for_lines
  expect [plain, box].all(look => (look.outline - look.fill).abs() >= apart_for_lines)
}

// Whether a number is on one plain gray that's far from its own.
fn is_clear(number: Shape, shapes: [Shape]) -> Bool {
  // A digit is narrower than the room that it's given, and stands on its baseline.
  room = number.bounds()
  area = Box { ..room, x: room.x + 1, width: room.width - 2, height: number.number("y") - room.y }
  grays_in(area, shapes) is [behind]
    and (behind - gray(number.get("fill"))).abs() >= apart_for_numbers
}

fn unclear_numbers(shapes: [Shape]) -> List<Text> {
  numbers = shapes.filter(shape => shape.get("text-anchor") == "middle")
  numbers.filter(number => not is_clear(number, shapes)).map(number => number.text)
}

test "in gray, a number is clear in or below any kind of cell" {
  shapes = one_cell(each(0..max_hands), each(Fate.all), each(false, true), each(1, 2, 3, 12))
  expect unclear_numbers(shapes) == []
}

test "in gray, every number on a key's bars is clear" (level: Level, seed: u32) {
  for step in key.explain(maker.make(level, seed), people()).steps {
    expect unclear_numbers(bars_drawn(step)) == []
  }
}
