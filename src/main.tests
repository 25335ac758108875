// These tests run the real main on a simulated machine.
import server/scenarios { CommandResult, read_file, run_command, write_file }
import ./drawing

fn with_tool(scene: fn()) { scenarios.run(main, autostart: false, scene) }

test "the story is printed, or else saved" with scenarios {
  with_tool(() => {
    printed = run_command("--level easy --seed 7 --animal goat")
    expect printed.exit_code == 0 and printed.stdout.contains("herd of goats")
    expect printed.stdout.starts_with("<svg ")
    expect run_command("-l easy -s 7 -a goat -o story") == CommandResult {}
    expect read_file("story") == printed.stdout
  })
}

test "a random riddle can be made again from the seed that it shows" with scenarios {
  with_tool(() => {
    first = run_command("--text").stdout
    (_, some(seed)) = first.cut_text(", seed ") else panic("the story shows its seed")
    expect run_command("--text --seed {seed.trim()}").stdout == first
  })
}

test "a wrong option exits with 2" with scenarios {
  with_tool(() => {
    result = run_command(each("--level tricky", "--seed -1", "--seed 4294967296", "--animal yak"))
    expect result.exit_code == 2 and result.stdout == ""
  })
}

test "a file that can't be saved exits with 1" with scenarios {
  with_tool(() => {
    expect run_command("-o nowhere/story")
      == CommandResult { exit_code: 1, stderr: "herd: \"nowhere/story\": no such file or folder\n" }
  })
}

test "the key is saved only on request, and never over the story" with scenarios {
  with_tool(() => {
    story = run_command("-s 7").stdout
    expect not story.contains("Undo")
    expect run_command("-s 7 --key key") == CommandResult { stdout: story }
    expect read_file("key") is some(saved) and saved.contains("Undo event 5")

    message = "herd: the key wasn't saved, because it would replace the story\n"
    expect run_command("-s 7 -o both -k ./both") == CommandResult { exit_code: 1, stderr: message }
    expect read_file("both") == story
  })
}

test "a random riddle's key is the one for the seed that its story shows" with scenarios {
  with_tool(() => {
    story = run_command("--text --key first").stdout
    (_, some(seed)) = story.cut_text("level medium, seed ") else panic("the story shows its seed")
    expect run_command("--text --seed {seed.trim()} --key again").exit_code == 0
    expect read_file("first") is some(saved) and saved.starts_with("At the start, ")
    expect read_file("first") == read_file("again")
  })
}

test "another animal changes only the animal, in the story and in its key" with scenarios {
  with_tool(() => {
    goats = run_command("-l hard -s 3 --text -a goat -k goats").stdout
    llamas = run_command("-l hard -s 3 --text -a llama -k llamas").stdout
    expect goats != llamas and goats.replace("goat", "llama").replace("Goat", "Llama") == llamas
    expect read_file("goats") != read_file("llamas")
    expect read_file("goats")?.replace("goat", "llama") == read_file("llamas")
  })
}

test "files that are already there are replaced whole" with scenarios {
  with_tool(() => {
    for name in ["story", "key"] {
      write_file("./{name}", "an older and longer page\n".repeat(500))
    }

    expect run_command("-s 7 --text -o story -k key") == CommandResult {}
    expect read_file("story") == run_command("-s 7 --text -k fresh").stdout
    expect read_file("key") == read_file("fresh")
  })
}

test "a key that can't be saved exits with 1" with scenarios {
  with_tool(() => {
    expect run_command("-o story -k nowhere/key")
      == CommandResult { exit_code: 1, stderr: "herd: \"nowhere/key\": no such file or folder\n" }
  })
}

test "--paper is in the help, and a wrong or missing size exits with 2" with scenarios {
  with_tool(() => {
    help = run_command("--help").stdout
    expect help.contains("--paper") and help.contains("a4, letter")

    result = run_command(each("--seed 1 --paper legal", "--seed 1 --paper"))
    expect result.exit_code == 2 and result.stdout == "" and result.stderr.contains("--paper")
  })
}

test "both pages are the size that's asked for, which is A4 by default" with scenarios {
  with_tool(() => {
    (options, size) = each(
      ("--seed 1 --paper letter", [816, 1056]),
      ("--seed 302 --paper a4", [794, 1123]),
      ("--seed 1", [794, 1123]),
    )
    expect run_command("--level hard {options} --out story.svg --key key.svg") == CommandResult {}
    for name in ["story.svg", "key.svg"] {
      svg = read_file("./{name}") else panic("{name} is saved")
      document = drawing.shapes_of(svg)[0]
      expect [document.number("width"), document.number("height")] == size
      expect svg.ends_with("</svg>\n")
    }
  })
}

test "the paper changes nothing in plain text" with scenarios {
  with_tool(() => {
    riddle = each("--level easy --seed 1", "--level medium --seed 7 --animal llama")
    paper = each("a4", "letter")
    plain = run_command("{riddle} --text --key plain")
    expect plain.exit_code == 0
    expect run_command("{riddle} --paper {paper} --text --key sized") == plain
    expect read_file("sized") == read_file("plain")
  })
}

test "on Letter too, the key never replaces the story" with scenarios {
  with_tool(() => {
    result = run_command("--seed 1 --paper letter --out page.svg --key page.svg")
    expect result.exit_code == 1 and result.stdout == "" and result.stderr.contains("replace")
    expect read_file("page.svg") == run_command("--seed 1 --paper letter").stdout
  })
}
