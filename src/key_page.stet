// The teacher's page: the answer, each step beside its bars, and a table to check it by.
import ./check_table
import ./diagram
import ./key { Key }
import ./page { Box, Font, Page, Paper, content_width, margin }
import ./step { Step }

const heading = Font { size: 14, is_bold: true }
const column_width = 78
const last_column = page.right - 36  // The furthest that a column is centered.
const row_height = 17
const body = Font { size: 13 }

pub fn draw(answers: Key, title: Str, footer: Str, paper: Paper) -> Text {
  full_title = "Key: {title}"
  var sheet = Page.new(paper)
  sheet.add(diagram.stripes)
  sheet.paragraph(margin, content_width, full_title, Font { size: 24, is_bold: true })
  draw_answer(edit sheet, answers.answer)

  has_boxes = answers.steps.any(step => step.bars.any(bar => bar.total().boxes > 0))
  diagram.draw_legend(edit sheet, has_boxes)
  sheet.y += 10
  for step in answers.steps { draw_step(edit sheet, step) }
  draw_check(edit sheet, answers.check)
  sheet.finish(full_title, footer)
}

fn draw_answer(edit sheet: Page, answer: Str) {
  (font, room) = (Font { size: 15, is_bold: true }, content_width - 24)
  height = font.wrap(answer, room).size * font.line_height() + 16
  sheet.y += 4
  sheet.panel(Box { x: margin, y: sheet.y, width: content_width, height }, page.sand)
  sheet.y += 8
  sheet.paragraph(margin + 12, room, answer, font)
  sheet.y += 18
}

fn draw_step(edit sheet: Page, step: Step) {
  sheet.line(margin, page.right, sheet.y)
  sheet.write(margin, sheet.y + 19, step.heading, heading)
  sheet.y += 8
  indent = heading.measure(step.heading) + 6
  recap = Font { size: 11, color: page.faint_ink, is_italic: true }
  top = sheet.y
    + recap.line_height() * max(1, recap.wrap(step.recap, content_width - indent).size)
    + 3
  sheet.paragraph(margin + indent, content_width - indent, step.recap, recap)

  sheet.y = top
  diagram.draw(edit sheet, page.right - diagram.width, step)
  below_bars = sheet.y

  room = content_width - diagram.width - 4
  sheet.y = top
  for line in step.lines { sheet.paragraph(margin, room, line, body) }
  sheet.y = max(sheet.y + 5, below_bars + 2)
}

fn draw_check(edit sheet: Page, rows: [List<Text>]) {
  sheet.line(margin, page.right, sheet.y)
  sheet.y += 5
  sheet.paragraph(margin, content_width, check_table.heading, heading)

  headings = rows.first() else return
  first = margin + 30 + column_width
  columns = Font { size: 12, is_bold: true }.spread(headings[1..], first, column_width, last_column)
  for at, row in rows {
    lines = if at == 0 { columns.lines } else { 1 }
    height = lines * row_height
    if at % 2 == 0 {
      sheet.panel(Box { x: margin, y: sheet.y, width: content_width, height }, page.sand)
    }

    font = Font { size: 12, is_bold: at == 0 }
    sheet.write(margin + 8, sheet.y + 13, row[0], font)
    for column, cell in row[1..] {
      baseline = sheet.y + 13 + column % lines * row_height
      sheet.write(columns.centers[column], baseline, cell, Font { ..font, anchor: :middle })
    }

    sheet.y += height
  }
}
