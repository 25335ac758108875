// An SVG page that's filled from top to bottom. What's on it is centered on the paper, and is
// shrunk if it wouldn't fit.
import markup
import ./phrases

// The sizes are in dots, at 96 to the inch.
pub table Paper | width: Int | height: Int {
  a4            | 794        | 1123
  letter        | 816        | 1056
}

// Every page is laid out at this width, so that its lines break in the same places on any paper.
pub const width = Paper.a4.width
pub const margin = 52
pub const right = width - margin
pub const content_width = right - margin
pub const footer_height = 56

pub const ink: Str = "#33281e"
pub const faint_ink: Str = "#7a6c5d"
pub const rule_color: Str = "#ddd2c0"
pub const sand: Str = "#fbf3e2"

pub type Anchor = start | middle | end

pub data Font {
  size: Int,
  color: Str = ink,
  is_bold: Bool = false,
  is_italic: Bool = false,
  anchor: Anchor = :start,
}

pub fn Font.line_height(self) -> Int { @size * 14 / 10 }

// Estimates how wide a text is. The viewer chooses the typeface, so this errs on the wide side.
pub fn Font.measure(self, text: Str) -> Int {
  var hundredths = 0, begins_word = true
  for char in text.chars {
    hundredths += match char {
      // A teacher's name may be all capitals, with no small letters to make up for the widest ones.
      'W' if not begins_word => 95
      'G' | 'O' | 'Q' if not begins_word => 78
      ' ' | 'i' | 'j' | 'l' | 'f' | 't' | '.' | ',' | ':' | '\'' => 29
      'r' | '(' | ')' => 35
      'm' | 'w' | 'M' | 'W' => 88
      'A'..='Z' => 72
      'Æ' => 100
      'æ' => 89
      'À'..='Ö' | 'Ø'..='Þ' => 78
      'ß' | 'ø' => 62
      else => 58
    }

    begins_word = char == ' '
  }

  (hundredths * @size * (if @is_bold { 110 } else { 100 })).ceil_div(100 * 100)
}

// Breaks a text into lines at its spaces, but never inside a sum or an amount. A phrase that's too
// wide gets a line to itself.
pub fn Font.wrap(self, text: Str, room: Int) -> List<Text> {
  var lines = List<Text>(), line = ""
  for phrase in phrases.split(text) {
    if line.is_empty() {
      line = phrase
    } else if @measure("{line} {phrase}") <= room {
      line.add(" {phrase}")
    } else {
      lines.push(replace(edit line, phrase))
    }
  }

  if not line.is_empty() { lines.push(line) }
  lines
}

// Where a row of labels goes. If there are two `lines`, the labels take turns on them.
pub data Spread { centers: List<Int>, lines: Int }

// Centers the labels `step` apart from `first` on, or further apart where they'd touch. It takes
// two lines if the last would otherwise be centered beyond `last`.
pub fn Font.spread(self, labels: [Text], first: Int, step: Int, last: Int) -> Spread {
  widths = labels.map(label => @measure(label))
  one_line = spread_over(1, widths, first, step)
  if one_line.centers.all(center => center <= last) { return one_line }
  spread_over(2, widths, first, step)
}

const label_gap = 8

fn spread_over(lines: Int, widths: [Int], first: Int, step: Int) -> Spread {
  var centers = List<Int>()
  for at, label_width in widths {
    var center = if at == 0 { first } else { centers[at - 1] + step }
    if at >= lines {
      neighbor = at - lines
      center = max(center, centers[neighbor] + (widths[neighbor] + label_width) / 2 + label_gap)
    }

    centers.push(center)
  }

  Spread { centers, lines }
}

// `y` is where the next thing goes.
pub type Page { pub readonly paper: Paper, shapes: List<Html>, pub y: Int }

pub fn Page.new(paper: Paper) -> Page { Page { paper, shapes: [], y: margin } }
pub fn Page.add(edit self, take shape: Html) { @shapes.push(shape) }

pub fn Page.write(edit self, x: Int, baseline: Int, text: Str, font: Font) {
  weight = if font.is_bold { "bold" } else { "normal" }
  style = if font.is_italic { "italic" } else { "normal" }
  @add("""
    <text x="{x}" y="{baseline}" font-size="{font.size}" fill="{font.color}" font-weight="{weight}" font-style="{style}" text-anchor="{font.anchor.name}">{text}</text>

    """)
}

// Writes a text in as many lines as it needs, and moves down past them.
pub fn Page.paragraph(edit self, x: Int, room: Int, text: Str, font: Font) {
  for line in font.wrap(text, room) {
    @write(x, @y + font.size, line, font)
    @y += font.line_height()
  }
}

pub data Box { x: Int, y: Int, width: Int, height: Int }

pub fn Page.panel(edit self, box: Box, fill: Str, stroke: Str = "none") {
  @add("""
    <rect x="{box.x}" y="{box.y}" width="{box.width}" height="{box.height}" rx="8" fill="{fill}" stroke="{stroke}"/>

    """)
}

pub fn Page.line(edit self, from_x: Int, to_x: Int, y: Int, color: Str = rule_color) {
  @add("<path d='M{from_x} {y}H{to_x}' stroke='{color}'/>\n")
}

// Adds the footer, and returns the SVG file.
pub fn Page.finish(take self, title: Str, footer: Str) -> Text {
  height = max(@paper.height, @y + footer_height)
  @write(right, height - 30, footer, Font { size: 10, color: faint_ink, anchor: :end })

  // The view keeps the paper's shape, so a long page gets wider margins.
  view_width = (@paper.width * height).ceil_div(@paper.height)
  left = (width - view_width) / 2
  document: Html = """
    <svg xmlns="http://www.w3.org/2000/svg" width="{@paper.width}" height="{@paper.height}" viewBox="{left} 0 {view_width} {height}" font-family="Helvetica, Arial, 'Liberation Sans', sans-serif">
    <title>{title}</title>
    <rect x="{left}" width="{view_width}" height="{height}" fill="white"/>
    {@shapes}</svg>

    """
  document.xml()
}

test "wrapping keeps every word, and each line fits" (sizes: List<u8>) {
  text = sizes.map(size => "x".repeat(size % 12 + 1)).join(" ")
  font = Font { size: 16 }
  lines = font.wrap(text, 120)
  expect lines.join(" ") == text
  expect lines.all(line => font.measure(line) <= 120)
}

test "labels move apart only where they'd touch, and take two lines only if they must" {
  labels: List<Text> = ["x", "x", "x".repeat(10), "x".repeat(10)]
  font = Font { size: 10 }
  expect font.spread(labels, 0, 45, 156) == Spread { centers: [0, 45, 90, 156], lines: 1 }
  expect font.spread(labels, 0, 45, 155) == Spread { centers: [0, 45, 90, 135], lines: 2 }
}

// The widths are Helvetica's, in thousandths of the type size.
test "a name of wide letters isn't measured too narrow" {
  (letter, true_width) =
    each(("W", 944), ("O", 778), ("Æ", 1000), ("æ", 889), ("Ö", 778), ("Ñ", 722), ("ø", 611))
  expect Font { size: 1000 }.measure("A{letter.repeat(9)}") >= 667 + 9 * true_width
}

test "a page that's too long is shrunk onto A4" {
  var page = Page.new(:a4)
  expect page.finish("", "").contains("viewBox=\"0 0 794 1123\"")
  page.y = 2190
  expect page.finish("", "").contains("height=\"1123\" viewBox=\"-397 0 1588 2246\"")
}

test "a page is centered on Letter, and shrunk onto it if it's too long" {
  var page = Page.new(:letter)
  page.y = 1000
  expect page.finish("", "").contains(`width="816" height="1056" viewBox="-11 0 816 1056"`)
  page.y = 2056
  expect page.finish("", "").contains(`width="816" height="1056" viewBox="-419 0 1632 2112"`)
}
