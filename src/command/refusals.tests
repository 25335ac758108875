// Story files that get no pages, and what the teacher is told.
import server/scenarios { read_file, run_command, write_file }
import ../level { Level }
import ../main { with_tool, write_story }

// Runs a command that has to be refused, and returns its message.
fn refusal(options: Str) -> Text {
  before = read_file("story.txt")
  result = run_command("--story story.txt --seed 1 {options}")
  if result.exit_code != 1 or result.stdout != "" { panic("it wasn't refused: {result.stderr}") }
  if read_file("story.svg") is not none or read_file("key.svg") is not none { panic("it saved") }
  if read_file("story.txt") != before { panic("the story file changed") }
  result.stderr
}

// The level, the file with a line for each part between bars, and how the message begins.
fn refused_stories() -> List<(Level, Text, Text)> {
  omar = "herder Omar|herder Zoë|Lucy takes 1/3 of Omar's original|Zoë gives Omar 2|"
  ann = "herder Ann 16|herder Ben 20|Ben takes 1/4 of Ann's original|"
  ann_and_ben = "{ann}Ann takes 1/3 of Ben's remainder|"
  unworkable = "the story can't be worked backward"
  [
    // There's no story.
    (:easy, "herder\u{a0}Omar|\u{a0}|", "the story file has no events"),
    (:easy, "herder omar||", "the story file has no events"),
    (:medium, "herder Omar|tell Omar|", "the story file has no events"),

    // A name or an event breaks a rule of the file.
    (:easy, "herder Zoë 5|Zoë gives zoë 1", "line 2: zoë isn't a name"),
    (
      :medium,
      "herder E\u{301}lodie 12|herder Omar 9|Omar gives Émile 3|",
      "line 3: Élodie and Émile share an initial",
    ),
    (
      :medium,
      "herder Omar|Omar gives Ben 2|Omar borrows 1|Lucy takes 1/3 of Omar's remainder|",
      "line 3: this loan is never repaid",
    ),

    // The final facts are wrong, or too few.
    (:medium, "{omar}|tell Omar|tell Zoë|tell Lucy|", "line 8: Lucy isn't a herder"),
    (:medium, "{ann_and_ben}tell Ann|tell Ben|tell Ann|", `line 7: "tell Ann" is already listed`),
    (
      :medium,
      "herder Omar|Lucy takes 1/3 of Omar's original|tell Omar|tell total|",
      "line 4: a total needs more than one herder",
    ),
    (
      :medium,
      "{ann_and_ben}tell Ann|tell Ben||Ann gives Ben 2|",
      "line 8: the events have to come before",
    ),
    (:medium, "{ann_and_ben}tell total|", "line 5: {unworkable} from so few final facts"),
    (:medium, "{ann}tell total|", "line 4: {unworkable} from so few final facts"),

    // No start can be played forward.
    (
      :easy,
      "herder Omar 20||Omar gives Lucy 3|Ben takes 1/3 of Omar's remainder|",
      "line 4: the fraction doesn't come out whole",
    ),
    (
      :hard,
      "herder Omar|Omar borrows 2|Lucy takes 1/2 of Omar's remainder|Omar repays|",
      "no starting herds fit",
    ),
    (
      :medium,
      "herder Omar 12|Omar gives Lucy 1|Omar borrows 1|Ben takes 1/3 of Omar's original|Omar repays|",
      "line 3: the loan isn't needed",
    ),

    // No start can be worked backward.
    (
      :medium,
      "herder Omar|herder Zoë|Omar gives Zoë 3|Lucy takes 1/3 of Zoë's original|",
      "{unworkable}: event 2 is a share of an original herd that has changed, and the key can only "
        + "undo that for the first herder, Omar",
    ),
    (
      :medium,
      "herder Omar 12|Ali takes 1/2 of Omar's original|Bilal takes 1/3 of Omar's original|"
        + "Karim takes 1/6 of Omar's original|",
      "{unworkable}: other starting herds",
    ),
    (
      :medium,
      "herder Omar 30|Ali takes 1/3 of Omar's original|Bilal takes 1/10 of Omar's original|",
      "{unworkable}: with a herd of 30 for Omar, the key would need 30 equal",
    ),
    (
      :hard,
      "herder Omar 70|Ali takes 1/2 of Omar's original|Bilal takes 1/5 of Omar's original|"
        + "Karim takes 1/7 of Omar's original|",
      "{unworkable}: with a herd of 70 for Omar, the key would need 35 equal boxes",
    ),
  ]
}

test "a story that's refused prints and saves no page" with scenarios {
  with_tool(() => {
    (level, lines, message) = each(refused_stories())
    write_story(lines.replace("|", "\n"))
    pages = each("--animal camel --text", "--animal goat --text", "--out story.svg --key key.svg")
    expect refusal("--level {level.name} {pages}").starts_with("herd: {message}")
  })
}

test "a story file that's missing or isn't UTF-8 can't be read" with scenarios {
  with_tool(() => {
    expect refusal("--out story.svg")
      == "herd: the story file can't be read: \"story.txt\": no such file or folder\n"
    write_file("story.txt", concat(["herder Zo", [0xeb], "\nZo gives Al 1"]))
    expect refusal("--out story.svg").starts_with("herd: the story file can't be read: ")
  })
}

test "no page replaces the story file, and that's said before any line is blamed" with scenarios {
  with_tool(() => {
    write_story(
      each("herder Omar 12\nOmar gives Lucy 3\n", "herder Al\nAl gives Bo 1", "herder Al\nAl sings")
    )
    pages = each(
      "--out story.txt",
      "-o story.txt -k key.svg",
      "-o story.svg -k ./story.txt",
      "-k story.txt",
    )
    expect refusal(pages) == "herd: the story file would be replaced by a page\n"
  })
}

test "a file with no events is told so, even if a page would replace it" with scenarios {
  with_tool(() => {
    write_story(each("herder Al\n", "herder al\ntell\n"))
    expect refusal("--out story.txt") == "herd: the story file has no events\n"
  })
}
