import unicode
import ./examples { borrow, double, gift, parsed, repay, share }

fn complaint(lines: Str) -> Text {
  _ = parsed(lines) catch refusal { return refusal.message }
  "none"
}

test "every form of herder and event is read, with its line" {
  text = "\u{feff}herder Omar 17\r\n herder  Zoë\r\n\r\nOmar gives Zoë 7\n \t\nZoë doubles Omar\n"
    + "Omar borrows 1\nLucy takes 1/3 of Omar's original\n"
    + "Ben takes 2/5 of Omar's remainder and 2 more \nLucy takes 11/12 of Zoë's remainder\nOmar repays"
  expect parsed(text) == Script {
    names: ["Omar", "Zoë", "Lucy", "Ben"],
    herders: [HerderLine { start: 17, line: 1 }, HerderLine { start: none, line: 2 }],
    event_lines: [
      EventLine { event: gift(0, 1, 7), line: 4 },
      EventLine { event: double(1, 0), line: 6 },
      EventLine { event: borrow(0, 1), line: 7 },
      EventLine { event: share(0, 2, (1, 3), :original, borrowed: 1), line: 8 },
      EventLine { event: share(0, 3, (2, 5), :remaining, extra: 2, borrowed: 1), line: 9 },
      EventLine { event: share(1, 2, (11, 12), :remaining), line: 10 },
      EventLine { event: repay(0, 1), line: 11 },
    ],
    tells: [],
  }
}

test "the remainder of an untouched herd is the original herd, even with a loan" {
  events = parsed(
    "herder Al|Al borrows 2|Bo takes 1/3 of Al's remainder|Al repays|Bo takes 1/2 of Al's remainder"
  ).events()
  expect events[1] == share(0, 1, (1, 3), :original, borrowed: 2)
  expect events[3] == share(0, 1, (1, 2), :remaining)
}

expect read("") == :no_events and read("\u{feff}herder Omar\r\n\r\n herder 7 of 9") == :no_events
expect read("herder Omar\nOmar dances") is :refused(_)
expect read("herder Omar\n tell Omar\ntell") == :no_events

test "blank lines are counted, however they're stored and however lines end" {
  (blank, ending) = (each("", " \t", "\u{a0}"), each("\n", "\r\n"))
  text = "\u{feff}{blank}{ending}herder Al{ending}{blank}{ending}Al gives Al 1{each("", ending)}"
  expect complaint(text) == "line 4: nobody gives to themselves"
}

test "a name has 2 to 10 letters, and begins with a capital" {
  for name in ["Al", "Maximilian", "McKay", "ÀÖØÞßöøÿzZ", "Þór"] {
    expect parsed("herder Bo|Bo gives {name} 1").names == ["Bo", name]
  }

  name =
    each("A", "Maximiliana", "al", "élodie", "ßa", "ÿa", "×a", "A÷", "A×", "A1", "O'Neil", "Aā")
  problem = "{name} isn't a name, which has 2 to 10 letters and begins with a capital"
  expect complaint("herder {name}|Bo repays") == "line 1: {problem}"
  expect complaint("herder Bo|Bo gives {name} 1") == "line 2: {problem}"
}

test "each limit can be reached" {
  expect complaint(
    "herder Al 0|herder Bo 99999999999999999999|herder Cy|Al gives Di 72|Al gives Ed 1|Al borrows 2|"
      + "Éva takes 1/12 of Al's original and 72 more|Al repays|Al doubles Bo|Al gives Di 1"
  ) == "none"
}

test "a line that breaks a rule of the herders is named" {
  (lines, message) = each(
    ("Al gives Bo 1|herder Al", `line 1: a story begins with a herder, as in "herder Omar"`),
    ("herder Al|Al gives Bo 1|herder Cy", "line 3: the herders have to come before the events"),
    ("herder Al|herder Bo|herder Cy|herder Di", "line 4: a story has at most 3 herders"),
    ("herder Al||herder Al", "line 3: Al is already a herder"),
    ("herder Al|herder Ann", "line 2: Al and Ann share an initial"),
    ("herder Al -7", "line 1: a start has to be a whole number"),
    ("herder", `line 1: a herder is written like "herder Omar" or "herder Omar 17"`),
    ("herder Al 7 goats", `line 1: a herder is written like "herder Omar" or "herder Omar 17"`),
  )
  expect complaint("{lines}|Al gives Bo 1") == message
}

const only_receives: Str = "Cy isn't a herder, and a visitor only receives gifts and shares"

test "an event that breaks a rule is named" {
  cases: List<(Str, Str)> = [
    ("Al dances", event_forms),
    ("Al gives Bo", event_forms),
    ("Bo takes 1/2 of Al's original and 2", event_forms),
    ("Cy gives Al 1", only_receives),
    ("Al doubles Cy", only_receives),
    ("Cy doubles Al", only_receives),
    ("Cy borrows 1", only_receives),
    ("Al takes 1/2 of Cy's remainder", only_receives),
    ("Al gives Al 1", "nobody gives to themselves"),
    ("Al doubles Al", "nobody gives to themselves"),
    ("Al takes 1/2 of Al's original", "nobody gives to themselves"),
    ("Al gives Cleo 1", "Cy and Cleo share an initial"),
    ("Al gives Bo 0", "a gift has to be a whole number from 1 to 72"),
    ("Al gives Bo 73", "a gift has to be a whole number from 1 to 72"),
    ("Al gives Bo +1", "a gift has to be a whole number from 1 to 72"),
    ("Bo takes 1/2 of Al's original and 0 more", "an extra has to be a whole number from 1 to 72"),
    ("Bo takes 1/2 of Al's original and 73 more", "an extra has to be a whole number from 1 to 72"),
    ("Al borrows 0", "a loan has to be a whole number from 1 to 2"),
    ("Al borrows 3", "a loan has to be a whole number from 1 to 2"),
    ("Al repays", "Al has no loan"),
    ("Bo takes half of Al's original", "half isn't a fraction, such as 2/5"),
    ("Bo takes 0/3 of Al's original", "0/3 isn't between 0 and 1"),
    ("Bo takes 1/1 of Al's original", "1/1 isn't between 0 and 1"),
    ("Bo takes 1/0 of Al's original", "1/0 isn't between 0 and 1"),
    ("Bo takes 2/4 of Al's original", "2/4 isn't in lowest terms"),
    ("Bo takes 1/13 of Al's original", "1/13 has a denominator over 12"),
    ("Bo takes 1/2 of Al’s original", "Al’s has to end in 's, with a straight apostrophe"),
    ("Bo takes 1/2 of Al's herd", "a share is of Al's original or of Al's remainder"),
  ]
  for (line, problem) in cases {
    expect complaint("herder Al|herder Bo|Al gives Cy 1||{line}|Al sings") == "line 5: {problem}"
  }
}

test "there are at most six people and seven events" {
  gifts = ["Bo", "Cy", "Di", "Ed", "Flo", "Gus"].map(name => "|Al gives {name} 1").join("")
  expect complaint("herder Al{gifts}") == "line 7: a story has at most 6 people"
  expect complaint("herder Al{"|Al gives Bo 1".repeat(8)}")
    == "line 9: a story has at most 7 events"
}

test "a loan is followed by a share of the borrower's herd, and is repaid by the borrower" {
  opening = "herder Al|herder Bo|Al borrows 1"
  for line in ["Al gives Bo 1", "Al repays", "Al takes 1/2 of Bo's original"] {
    expect complaint("{opening}|{line}")
      == "line 4: the loan on line 3 has to be followed by a share of Al's herd"
  }

  shared = "{opening}|Bo takes 1/2 of Al's original"
  expect complaint(opening) == "line 3: this loan is never repaid"
  expect complaint(shared) == "line 3: this loan is never repaid"
  expect complaint("{shared}|Bo repays") == "line 5: Bo has no loan"
  expect complaint("{shared}|Bo borrows 1")
    == "line 5: the loan on line 3 has to be repaid before any other"
  expect complaint("{shared}|Al repays|Bo borrows 2|Al takes 1/3 of Bo's remainder|Bo repays")
    == "none"
}

test "the final facts are read in order, and don't count as events" {
  story = "herder Al|herder Total{"|Al gives Cy 1".repeat(7)}"
  expect parsed("{story}||  tell  Total \r|tell total|tell Al")
    == Script { ..parsed(story), tells: [:herd(1), :total, :herd(0)] }
}

test "a line that breaks a rule of the final facts is named" {
  forms = `a final fact is written like "tell Omar" or "tell total"`
  no_herder = "isn't a herder, and only a herder or the total can be told"
  cases: List<(Str, Text)> = [
    ("tell", forms),
    ("tell Bo 7", forms),
    ("tell Bo total", forms),
    ("tell Cy", "Cy {no_herder}"),
    ("tell Di", "Di {no_herder}"),
    ("tell bo", "bo {no_herder}"),
    ("tell Total", "Total {no_herder}"),
    ("tell Al", `"tell Al" is already listed`),
    ("tell total", `"tell total" is already listed`),
    ("herder Di", "the herders have to come before the final facts"),
    ("Al gives Bo 1", "the events have to come before the final facts"),
  ]
  for (line, problem) in cases {
    expect complaint("herder Al|herder Bo|Al gives Cy 1|tell Al|tell total||{line}|tell")
      == "line 7: {problem}"
  }

  expect complaint("herder Al|Al gives Bo 1|tell total")
    == "line 3: a total needs more than one herder"
}

test "a final fact that comes too early blames the first line that can't follow" {
  (lines, message) = each(
    ("tell total|herder Al|Al gives Bo 1", "line 1: a story begins with a herder"),
    ("herder Al|tell Al|herder Bo|Al gives Bo 1", "line 3: the herders have to come before"),
    ("herder Al|tell Al|Al gives Bo 1", "line 3: the events have to come before"),
    (
      "herder Al|Al borrows 1|Bo takes 1/2 of Al's original|tell Al|Al repays",
      "line 5: the events",
    ),
    ("herder Al|Al borrows 1|Bo takes 1/2 of Al's original|tell Al", "line 2: this loan is never"),
  )
  expect complaint(lines).starts_with(message)
}

test "a story needs as many final facts as herders, if it lists any" {
  too_few = "the story can't be worked backward from so few final facts:"
  (two, three) =
    ("herder Al|herder Bo|Al gives Bo 1", "herder Al|herder Bo|herder Cy|Al gives Bo 1")
  tell = each("tell Al", "tell total")
  expect complaint("{two}|{tell}||") == "line 4: {too_few} 2 herders need at least 2 tell lines"
  expect complaint("{three}|{tell}|tell Bo")
    == "line 6: {too_few} 3 herders need at least 3 tell lines"

  expect complaint("herder Al|Al gives Bo 1|tell Al") == "none"
  expect complaint("{two}|{tell}|tell Bo") == "none"
  expect complaint("{three}|{tell}|tell Bo|tell Cy") == "none"
}

test "any text is read or refused, without a panic" (choices: List<u8>, noise: Text) {
  words: List<Str> = [
    "\n",
    "\nherder",
    "\nAl gives",
    "\nBo takes 1/2 of",
    "\nAl borrows 1",
    "\nAl repays",
    "\ntell",
    "total",
    "doubles",
    "Al",
    "Bo",
    "Al's",
    "'s",
    "original",
    "remainder",
    "and 2 more",
    "3",
    noise,
  ]
  text = "herder Al\n" + choices.map(choice => words[choice % words.size]).join(" ")
  if read(text) is :refused(refusal) { expect refusal.message.starts_with("line ") }
}

// A file that looks the same. Where its turn is true, a space is no-break, or a letter is taken
// apart.
fn disguised(text: Str, turns: [Bool; 7]) -> Text {
  var stored = ""
  for at, char in text.char_list() {
    other = if char == ' ' { "\u{a0}" } else { unicode.nfd("{char}") }
    stored.add(if turns[at % turns.size] { other } else { "{char}" })
  }

  stored
}

test "a file is read the same, however its letters and spaces are stored" (turns: [Bool; 7]) {
  for code in 0xc0..=0xff {
    letter = Char(u8(code))
    for name in ["{letter}a", "A{"{letter}".repeat(9)}", "A{"{letter}".repeat(10)}"] {
      herders = " herder {name} 9 \n \nherder Eve\n"
      for rest in ["", "Éva takes 1/3 of {name}'s original and 2 more \ntell {name}\ntell total"] {
        expect read(disguised(herders + rest, turns)) == read(herders + rest)
      }
    }
  }
}

test "an accent that makes no allowed letter is refused, as is any other look-alike" {
  name =
    each("Aa\u{304}", "Zoe\u{308}\u{301}", "\u{301}Al", "Ax\u{308}", "\u{212a}im", "Al\u{202f}")
  expect complaint("herder {name}|Bo repays").contains("isn't a name")
}
