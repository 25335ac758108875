// The pupil's page. It sees only the puzzle, so it can't give the answer away.
import ./backward { Puzzle }
import ./cast { Cast }
import ./page { Box, Font, Page, Paper, content_width, margin }
import ./pictures
import ./story { Event, Portion }
import ./wording { Telling }

const body = Font { size: 16 }
const event_height = 60
const sketch_width = 196
const shortest_blank = 50

pub fn draw(puzzle: Puzzle, cast: Cast, footer: Str, paper: Paper) -> Text {
  telling = wording.tell(puzzle, cast)
  var sheet = Page.new(paper)
  sheet.paragraph(margin, content_width, telling.title, Font { size: 30, is_bold: true })
  sheet.y += 4
  pictures.banner(edit sheet, puzzle.hands(), cast)
  sheet.y += 14
  sheet.paragraph(margin, content_width, telling.opening, body)
  sheet.y += 10

  for at, event in puzzle.events {
    sheet.line(margin, page.right, sheet.y)
    draw_sketch(edit sheet, event, cast)
    draw_sentence(edit sheet, at + 1, telling.events[at])
  }

  draw_facts(edit sheet, telling)
  draw_question(edit sheet, telling, cast.names[..puzzle.herders])
  draw_work_space(edit sheet)
  sheet.finish(telling.title, footer)
}

fn draw_sentence(edit sheet: Page, number: Int, sentence: Str) {
  (top, middle) = (sheet.y, sheet.y + event_height / 2)
  sheet.add("<circle cx='{margin + 13}' cy='{middle}' r='13' fill='{page.ink}'/>\n")
  digit = Font { size: 15, color: "white", is_bold: true, anchor: :middle }
  sheet.write(margin + 13, middle + 5, "{number}", digit)

  room = content_width - sketch_width - 46
  sheet.y += max(4, (event_height - body.wrap(sentence, room).size * body.line_height()) / 2)
  sheet.paragraph(margin + 38, room, sentence, body)
  sheet.y = max(sheet.y + 4, top + event_height)
}

// Draws who passes what to whom, beside the event's sentence.
fn draw_sketch(edit sheet: Page, event: Event, cast: Cast) {
  (from, to) = (page.right - sketch_width + 14, page.right - 14)
  feet = sheet.y + 47
  (above, below): (Text, List<Text>) = match event {
    :transfer(transfer) => {
      pictures.person(edit sheet, from, feet, transfer.from, cast)
      pictures.person(edit sheet, to, feet, transfer.to, cast)
      captions(transfer.portion, cast)
    }
    :borrow(loan) => {
      pictures.trader(edit sheet, from, feet)
      pictures.person(edit sheet, to, feet, loan.borrower, cast)
      (cast.count(loan.count), ["borrowed"])
    }
    :repay(loan) => {
      pictures.person(edit sheet, from, feet, loan.borrower, cast)
      pictures.trader(edit sheet, to, feet)
      (cast.count(loan.count), ["returned"])
    }
  }

  (x, y) = ((from + to) / 2, sheet.y + 30)
  sheet.add("""
    <path d="M{from + 18} {y}H{to - 18}m-7 -4l7 4l-7 4" fill="none" stroke="{page.faint_ink}" stroke-width="1.5"/>

    """)
  sheet.write(x, y - 7, above, Font { size: 13, is_bold: true, anchor: :middle })
  first = y + if below.size == 1 { 16 } else { 14 }
  for at, line in below {
    sheet.write(x, first + at * 11, line, Font { size: 11, anchor: :middle })
  }
}

const counting_the_loan: Str = "counting the loan"

// The words above the arrow, and the lines below it, where there's room for two.
fn captions(portion: Portion, cast: Cast) -> (Text, List<Text>) {
  match portion {
    :gift(count) => (cast.count(count), ["a gift"])
    :double(0) => ("as many again", ["doubles the herd"])
    :double(_) => ("as many again", ["doubles the herd", counting_the_loan])
    :share(share) => {
      whole = match share.basis {
        :original => "the original"
        :remaining => "what remains"
      }

      extra: Text = "and {share.extra} more"
      below: List<Text> = match (share.borrowed, share.extra) {
        (0, 0) => [""]
        (0, _) => [extra]
        (_, 0) => [counting_the_loan]
        else => [counting_the_loan, extra]
      }

      ("{share.fraction.numerator}/{share.fraction.denominator} of {whole}", below)
    }
  }
}

fn draw_facts(edit sheet: Page, telling: Telling) {
  room = content_width - 136
  height = telling.facts.sum(fact => body.wrap(fact, room).size) * body.line_height() + 22
  sheet.y += 4
  sheet.panel(Box { x: margin, y: sheet.y, width: content_width, height }, page.sand)
  sheet.y += 11
  sheet.write(margin + 16, sheet.y + body.size, "At the end", Font { ..body, is_bold: true })
  for fact in telling.facts { sheet.paragraph(margin + 120, room, fact, body) }

  sheet.y += 26
}

fn draw_question(edit sheet: Page, telling: Telling, herders: [Text]) {
  sheet.paragraph(margin, content_width, telling.question, Font { size: 17, is_bold: true })
  sheet.y += 30
  var x = margin
  for name in herders {
    blank = x + body.measure(name) + 6
    end = max(x + 150, blank + shortest_blank)
    sheet.write(x, sheet.y, name, body)
    sheet.line(blank, end, sheet.y + 2, page.ink)
    x = max(x + 190, end + 16)
  }

  sheet.y += 16
  sheet.paragraph(margin, content_width, wording.glossary, Font { size: 12, color: page.faint_ink })
}

// Fills what's left of the page, if there's enough to write in.
fn draw_work_space(edit sheet: Page) {
  top = sheet.y + 12
  height = sheet.paper.height - page.footer_height - top
  if height < 80 { return }
  sheet.panel(Box { x: margin, y: top, width: content_width, height }, "none", page.rule_color)
  hint = Font { size: 12, color: page.faint_ink, is_italic: true }
  sheet.write(margin + 12, top + 22, "Start at the end, and work backward.", hint)
}
