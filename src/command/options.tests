// What each option does, and what happens if one is wrong.
import server/scenarios { CommandResult, read_file, run_command }
import ../drawing
import ../main { with_tool, write_story }

test "a wrong option exits with 2" with scenarios {
  with_tool(() => {
    result = run_command(each("--level tricky", "--seed -1", "--seed 4294967296", "--animal yak"))
    expect result.exit_code == 2 and result.stdout == ""
  })
}

test "a random riddle can be made again from the seed that it shows" with scenarios {
  with_tool(() => {
    first = run_command("--text").stdout
    (_, some(seed)) = first.cut_text(", seed ") else panic("the story shows its seed")
    expect run_command("--text --seed {seed.trim()}").stdout == first
  })
}

test "a random riddle's key is the one for the seed that its story shows" with scenarios {
  with_tool(() => {
    story = run_command("--text --key first").stdout
    (_, some(seed)) = story.cut_text("level medium, seed ") else panic("the story shows its seed")
    expect run_command("--text --seed {seed.trim()} --key again").exit_code == 0
    expect read_file("first") is some(saved) and saved.starts_with("At the start, ")
    expect read_file("first") == read_file("again")
  })
}

test "another animal changes only the animal, in the story and in its key" with scenarios {
  with_tool(() => {
    goats = run_command("-l hard -s 3 --text -a goat -k goats").stdout
    llamas = run_command("-l hard -s 3 --text -a llama -k llamas").stdout
    expect goats != llamas and goats.replace("goat", "llama").replace("Goat", "Llama") == llamas
    expect read_file("goats") != read_file("llamas")
    expect read_file("goats")?.replace("goat", "llama") == read_file("llamas")
  })
}

test "--paper is in the help, and a wrong or missing size exits with 2" with scenarios {
  with_tool(() => {
    help = run_command("--help").stdout
    expect help.contains("--paper") and help.contains("a4, letter")

    result = run_command(each("--seed 1 --paper legal", "--seed 1 --paper"))
    expect result.exit_code == 2 and result.stdout == "" and result.stderr.contains("--paper")
  })
}

test "both pages are the size that's asked for, which is A4 by default" with scenarios {
  with_tool(() => {
    (options, size) = each(
      ("--seed 1 --paper letter", [816, 1056]),
      ("--seed 302 --paper a4", [794, 1123]),
      ("--seed 1", [794, 1123]),
    )
    expect run_command("--level hard {options} --out story.svg --key key.svg") == CommandResult {}
    for name in ["story.svg", "key.svg"] {
      svg = read_file("./{name}") else panic("{name} is saved")
      document = drawing.shapes_of(svg)[0]
      expect [document.number("width"), document.number("height")] == size
      expect svg.ends_with("</svg>\n")
    }
  })
}

test "the paper changes nothing in plain text" with scenarios {
  with_tool(() => {
    riddle = each("--level easy --seed 1", "--level medium --seed 7 --animal llama")
    paper = each("a4", "letter")
    plain = run_command("{riddle} --text --key plain")
    expect plain.exit_code == 0
    expect run_command("{riddle} --paper {paper} --text --key sized") == plain
    expect read_file("sized") == read_file("plain")
  })
}

test "the other options work with a teacher's story" with scenarios {
  with_tool(() => {
    write_story("herder Élodie\nherder Al\nÉlodie doubles Al")
    options = "--story story.txt -l hard -a llama --paper letter"
    expect run_command("{options} -o story.svg -k key.svg") == CommandResult {}

    story = read_file("story.svg") else panic("the story is saved")
    (_, some(rest)) = story.cut_text("Sharing Out the Herd: own story, level hard, seed ")
      else panic("the story shows its seed")
    expect story.contains("a herd of llamas") and story.contains(`width="816"`)
    expect run_command("{options} --seed {rest.cut('<').0} -k again").stdout == story
    expect read_file("again") == read_file("key.svg")
  })
}
