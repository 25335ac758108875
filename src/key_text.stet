// The key as plain text, which has no bars.
import ./check_table
import ./key { Key }

pub fn write(answers: Key) -> Text {
  var text = "{answers.answer}\n"
  for step in answers.steps {
    text.add("\n{step.heading}{if step.recap.is_empty() { "" } else { ": {step.recap}" }}\n")
    for line in step.lines { text.add("  {line}\n") }
  }

  text.add("\n{check_table.heading}\n")
  for row in answers.check {
    text.add("  {row[0].pad_end(9)}")
    for column in 1..row.size {
      text.add(row[column].pad_start(column_width(answers.check, column) + 2))
    }

    text.add("\n")
  }

  text
}

fn column_width(rows: [List<Text>], column: Size) -> Int {
  rows.map(row => row[column].char_count()).max() else panic("the table has headings")
}
