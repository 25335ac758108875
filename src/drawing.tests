// Reads a finished SVG page back, so that tests can look at what's drawn and where.
import ./diagram
import ./page { Box, Font, Page }
import ./step { Step }

// One element. `text` is what it holds, if it's a line of text.
pub data Shape { tag: Text, attributes: Map<Text, Text>, text: Text }

// Every element of a page, in the order that they're drawn.
pub fn shapes_of(svg: Str) -> List<Shape> {
  var shapes = List<Shape>()
  for element in svg.split('<') {
    if element.is_empty() or element.starts_with("/") { continue }
    (opening, some(text)) = element.cut('>') else panic("every tag is closed")
    (tag, rest) = opening.cut(' ')
    shapes.push(Shape {
      tag,
      attributes: attributes_of(rest else ""),
      text: text.trim().replace("&#39;", "'").replace("&quot;", "\""),
    })
  }

  shapes
}

fn attributes_of(source: Str) -> Map<Text, Text> {
  var attributes = Map<Text, Text>(), rest = source
  while rest.cut('=') is (name, some(quoted)) {
    (value, some(after)) = quoted[1..].cut_text(quoted[..1]) else panic("every quote is closed")
    attributes[name.trim()] = value
    rest = after
  }

  attributes
}

// All the text on a page, in order, with a space between lines.
pub fn words_of(svg: Str) -> Text {
  shapes_of(svg).filter(shape => shape.tag == "text").map(line => line.text).join(" ")
}

// The elements that `paint` adds to an empty page.
pub fn shapes_drawn(paint: fn(edit Page)) -> List<Shape> {
  var sheet = Page.new(:a4)
  paint(edit sheet)
  shapes = shapes_of(sheet.finish("", ""))
  copy shapes[3..shapes.size - 1]  // Without the document, its title, the paper and the footer.
}

// The elements of a step's bars, which begin at `left`.
pub fn bars_drawn(step: Step, left: Int = 0) -> List<Shape> {
  shapes_drawn(sheet => diagram.draw(edit sheet, left, step))
}

// An attribute's value, which is empty if it's left out.
pub fn Shape.get(self, name: Str) -> Str {
  if @attributes.get(name) is some(value) { value } else { "" }
}

pub fn Shape.number(self, name: Str) -> Int {
  @get(name).to_int() else panic("{@tag} has a whole number for {name}")
}

// The whole numbers in an attribute such as a path's, without the letters between them.
pub fn Shape.numbers(self, name: Str) -> List<Int> {
  separators = ascii_set_where(c => not c.is_digit() and c != '-')
  @get(name).split_in(separators).filter_map(word => word.to_int())
}

pub fn Shape.is_text(self, size: Int) -> Bool { @tag == "text" and @number("font-size") == size }

// Whether it's the outline of one of a bar's cells, or of a sample in the legend.
pub fn Shape.is_cell(self) -> Bool { @tag == "rect" and @get("stroke") == page.ink }

// Whether it's the stripes that are drawn over a box.
pub fn Shape.is_stripes(self) -> Bool { @get("fill").starts_with("url(#") }

// Splits the shapes into runs that each begin with a marker, and leaves out any before the first.
pub fn sections(shapes: [Shape], is_marker: fn(Shape) -> Bool) -> List<List<Shape>> {
  var runs = List<List<Shape>>()
  for shape in shapes {
    if is_marker(shape) { runs.push([]) }
    if not runs.is_empty() { runs[runs.size - 1].push(shape) }
  }

  runs
}

// The room that a line of text or a rectangle takes. A text's width is the page's own estimate.
pub fn Shape.bounds(self) -> Box {
  (x, y) = (@number("x"), @number("y"))
  if @tag == "rect" {
    return Box { x, y, width: @number("width"), height: @number("height") }
  }

  size = @number("font-size")
  width = Font { size, is_bold: @get("font-weight") == "bold" }.measure(@text)
  left = match @get("text-anchor") {
    "middle" => x - width / 2
    "end" => x - width
    else => x
  }

  Box { x: left, y: y - size * 3 / 4, width, height: size * 3 / 4 + 2 }
}

pub fn overlap(a: Box, b: Box) -> Bool {
  a.x < b.x + b.width and b.x < a.x + a.width and a.y < b.y + b.height and b.y < a.y + a.height
}

// How a color comes out of a black-and-white printer, from 0 for black to 255 for white.
pub fn gray(color: Str) -> Int {
  if color == "white" { return 255 }
  rgb = color.strip_prefix("#")?.parse_digits(16) else panic("{color} is a color")
  (299 * (rgb >> 16) + 587 * (rgb >> 8 & 255) + 114 * (rgb & 255)) / 1000
}

// Names each line of text that's off the page or runs into another.
pub fn misplaced_text(svg: Str) -> List<Text> {
  shapes = shapes_of(svg)
  [left, top, width, height] = shapes[0].numbers("viewBox") else panic("the page has a view")
  lines = shapes.filter(shape => shape.tag == "text" and not shape.text.is_empty())
  boxes = lines.map(line => line.bounds())

  var faults = List<Text>()
  for at, box in boxes {
    is_inside =
      left <= box.x <= left + width - box.width and top <= box.y <= top + height - box.height
    if not is_inside { faults.push("{lines[at].text} is off the page") }
    for other in 0..at {
      if overlap(box, boxes[other]) {
        faults.push("{lines[at].text} runs into {lines[other].text}")
      }
    }
  }

  faults
}

test "text that's off the page or on other text is found" {
  var sheet = Page.new(:a4)
  for (x, y, word) in [(50, 50, "one"), (60, 55, "two"), (50, 70, "three"), (780, 50, "four")] {
    sheet.write(x, y, word, Font { size: 16 })
  }

  expect misplaced_text(sheet.finish("", "")) == ["two runs into one", "four is off the page"]
}

test "a page is read back as its elements" {
  [group, path, text] = shapes_of(`<g><path d='M3 -4v20'/><text x="7">Chen&#39;s</text></g>`)
    else panic("there are three elements")
  expect group.tag == "g" and group.get("x") == ""
  expect path.numbers("d") == [3, -4, 20]
  expect text.number("x") == 7 and text.text == "Chen's"
}

expect [gray("#f3cdc2"), gray("#ffe08a"), gray("white")] == [215, 223, 255]
