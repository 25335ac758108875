// Draws a step's bars. Within a step, every animal has the same width.
import markup
import ./page { Font, Page }
import ./pictures
import ./step { Bar, Fate, Step }
import ./story { Hand }
import ./sums

pub const width = 330
const fewest_across = 15  // Keeps a herd of one from filling the width.
const bar_height = 20
const digits = Font { size: 11, anchor: :middle }
const unknown: Str = "?"

// The stripes that mark a box, for light fills and for dark ones. A page with bars needs this once.
pub const stripes: Html = """
  <pattern id="stripes" width="5" height="5" patternUnits="userSpaceOnUse" patternTransform="rotate(45)"><path d="M2 0v5" stroke="#33281e" stroke-opacity="0.35" stroke-width="1.5"/></pattern>
  <pattern id="white-stripes" width="5" height="5" patternUnits="userSpaceOnUse" patternTransform="rotate(45)"><path d="M2 0v5" stroke="white" stroke-opacity="0.6" stroke-width="1.5"/></pattern>

  """

// How a cell shows its fate. The fills are light, dark and white, so that they differ in gray too.
data Paint { fill: Str, dashes: Str = "none", stripes: Str = "stripes", ink: Str = page.ink }

fn paint_for(fate: Fate, hand: Hand) -> Paint {
  match fate {
    :stays => Paint { fill: pictures.tint(hand) }
    :put_back => Paint { fill: "#85600f", stripes: "white-stripes", ink: "white" }
    :taken_off => Paint { fill: "white", dashes: "3 2" }
  }
}

// One rectangle of a bar. `from` and `to` count animals from the bar's left end.
data Cell { from: Int, to: Int, fate: Fate, is_box: Bool, label: Text }

fn cells(bar: Bar, step: Step) -> List<Cell> {
  var cells = List<Cell>(), from = 0
  for piece in bar.pieces {
    for _ in 0..piece.amount.boxes {
      label: Text = if step.is_measured() { "{step.box_size}" } else { unknown }
      cells.push(Cell { from, to: from + step.box_size, fate: piece.fate, is_box: true, label })
      from += step.box_size
    }

    animals = piece.amount.animals
    if animals == 0 { continue }
    cells.push(Cell {
      from,
      to: from + animals,
      fate: piece.fate,
      is_box: false,
      label: "{animals}",
    })

    from += animals
  }

  cells
}

fn length(bar: Bar, step: Step) -> Int {
  bar.pieces.sum(piece => piece.amount.value(step.box_size))
}

// The scale of a step's bars. They begin at `left`, and the diagram's width is `across` animals.
data Ruler { left: Int, across: Int }

fn ruler_for(step: Step, left: Int) -> Ruler {
  longest = step.bars.map(bar => length(bar, step)).max() else panic("every step has a bar")
  Ruler { left, across: max(longest, fewest_across) }
}

// Where a bar has reached after this many animals.
fn Ruler.x(self, animals: Int) -> Int { @left + animals * width / @across }

// Where a cell's number goes.
type Place = inside(text_width: Int) | below(center: Int) | in_group | left_out

// Where a cell is on the page, and where its number is.
data Spot { cell: Cell, x: Int, end: Int, place: Place }

// A stretch of a bar that has one label for all of its cells.
data Group { x: Int, end: Int, label: Text }

data Layout { spots: List<Spot>, groups: List<Group> }

// Places each cell and its number. A number goes in its cell if it fits, and otherwise below it,
// though a "?" is just left out. If that would push any number out from under its cell, equal cells
// get one label in place of their numbers.
fn lay_out(bar: Bar, step: Step, ruler: Ruler) -> Layout {
  var spots = List<Spot>()
  var free_below = ruler.left  // Where the next number that's too wide for its cell can start.
  for cell in cells(bar, step) {
    (x, end) = (ruler.x(cell.from), ruler.x(cell.to))
    needed = digits.measure(cell.label)
    place: Place = if needed < end - x {
      :inside(needed)
    } else if cell.label == unknown {
      :left_out
    } else {
      center = max((x + end) / 2, free_below + needed / 2)
      free_below = center + needed / 2 + 4
      :below(center)
    }

    spots.push(Spot { cell, x, end, place })
  }

  is_crowded = spots.any(spot => spot.place is :below(center) and center >= spot.end)
  groups = if is_crowded { equal_groups(bar, spots) } else { [] }
  for edit spot in spots {
    if groups.any(group => group.x <= spot.x < group.end) { spot.place = :in_group }
  }

  Layout { spots, groups }
}

fn group_of(spots: [Spot], parts: Int, each_holds: Str) -> Group {
  Group { x: spots[0].x, end: spots[spots.size - 1].end, label: "{parts} parts of {each_holds}" }
}

// The whole bar, if it's cut into equal parts, and otherwise each run of equal, narrow cells.
fn equal_groups(bar: Bar, spots: [Spot]) -> List<Group> {
  part = bar.pieces[0].amount
  if bar.pieces.size > 1 and bar.pieces.all(piece => piece.amount == part) {
    return [group_of(spots, bar.pieces.size, sums.term(part))]
  }

  spots
    .chunks_by(spot => spot.cell.label)
    .filter(run => run.size > 1 and run.any(spot => spot.place is :below(_)))
    .map(run => group_of(run, run.size, run[0].cell.label))
}

// Draws the bars one below the other, and moves down past them.
pub fn draw(edit sheet: Page, left: Int, step: Step) {
  ruler = ruler_for(step, left)
  for bar in step.bars {
    caption = Font { size: 11, color: pictures.color(bar.hand), is_bold: true }
    sheet.write(left, sheet.y + 10, "{bar.label}: {step.in_words(bar.total())}", caption)
    top = sheet.y + 14
    sheet.y = top + bar_height + 5
    if length(bar, step) == 0 {
      faint = Font { size: 11, color: page.faint_ink }
      sheet.write(left, top + 14, "(no bar, since the herd is empty)", faint)
    } else {
      draw_bar(edit sheet, top, bar, step, ruler)
    }
  }
}

fn draw_bar(edit sheet: Page, top: Int, bar: Bar, step: Step, ruler: Ruler) {
  layout = lay_out(bar, step, ruler)
  for spot in layout.spots {
    paint = paint_for(spot.cell.fate, bar.hand)
    draw_cell(edit sheet, spot.x, top, spot.end - spot.x, paint, spot.cell.is_box)
    draw_number(edit sheet, top, spot, paint)
  }

  for group in layout.groups { draw_label(edit sheet, ruler.left, top + bar_height, group) }
  draw_dividers(edit sheet, top, bar, step, ruler)
}

// Writes a cell's number in its place, and moves down past it if that's below the bar.
fn draw_number(edit sheet: Page, top: Int, spot: Spot, paint: Paint) {
  Spot { cell, x, end, place } = spot
  match place {
    :inside(text_width) => {
      if cell.is_box {
        clear_stripes(edit sheet, x, top, end - x, text_width, paint)
      }

      sheet.write((x + end) / 2, top + 14, cell.label, Font { ..digits, color: paint.ink })
    }
    :below(center) => {
      sheet.write(center, top + bar_height + 11, cell.label, digits)
      sheet.y = top + bar_height + 13
    }
    :in_group | :left_out => {}
  }
}

// A heavier line parts the pieces, since one piece may have many cells.
fn draw_dividers(edit sheet: Page, top: Int, bar: Bar, step: Step, ruler: Ruler) {
  var animals = 0
  for piece in bar.pieces[..bar.pieces.size - 1] {
    animals += piece.amount.value(step.box_size)
    x = ruler.x(animals)
    sheet.add("<path d='M{x} {top - 2}v{bar_height + 4}' stroke='{page.ink}' stroke-width='2'/>\n")
  }
}

// Draws a bracket under a group's cells and its label under that, and moves down past them.
fn draw_label(edit sheet: Page, left: Int, bottom: Int, group: Group) {
  (tips, base) = (bottom + 3, bottom + 6)
  sheet.add("""
    <polyline points="{group.x},{tips} {group.x},{base} {group.end},{base} {group.end},{tips}" fill="none" stroke="{page.faint_ink}"/>

    """)

  half = digits.measure(group.label).ceil_div(2)
  center = ((group.x + group.end) / 2).clamp(left + half, left + width - half)
  sheet.write(center, base + 11, group.label, digits)
  sheet.y = base + 16
}

fn draw_cell(edit sheet: Page, x: Int, y: Int, size: Int, paint: Paint, is_box: Bool) {
  sheet.add("""
    <rect x="{x}" y="{y}" width="{size}" height="{bar_height}" fill="{paint.fill}" stroke="{page.ink}" stroke-width="0.8" stroke-dasharray="{paint.dashes}"/>

    """)
  if is_box {
    sheet.add("""
      <rect x='{x}' y='{y}' width='{size}' height='{bar_height}' fill='url(#{paint.stripes})'/>

      """)
  }
}

// Paints over the stripes in the middle of a box, around a number that's `needed` wide.
fn clear_stripes(edit sheet: Page, x: Int, y: Int, size: Int, needed: Int, paint: Paint) {
  inset = max(1, (size - needed) / 2 - 4)  // The outline is left alone.
  sheet.add("""
    <rect x="{x + inset}" y="{y + 5}" width="{size - 2 * inset}" height="10" fill="{paint.fill}"/>

    """)
}

// Says what each kind of cell means. Each entry has a sample for each of its fates.
pub fn draw_legend(edit sheet: Page, has_boxes: Bool) {
  var entries: List<(List<Fate>, Bool, Text)> = [
    ([:stays], false, "stays in the herd"),
    ([:put_back], false, "is put back"),
    ([:taken_off], false, "is taken off"),
  ]
  if has_boxes {
    entries.push(
      ([:stays, :put_back, :taken_off], true, "equal boxes or units, not known at first")
    )
  }

  font = Font { size: 12, color: page.faint_ink }
  var x = page.margin
  for (fates, is_box, meaning) in entries {
    for fate in fates {
      draw_cell(edit sheet, x, sheet.y, 24, paint_for(fate, 0), is_box)
      x += 24
    }

    sheet.write(x + 6, sheet.y + 14, meaning, font)
    x += font.measure(meaning) + 24
  }

  sheet.y += bar_height
}
