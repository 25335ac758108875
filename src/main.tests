// These tests run the real main on a simulated machine.
import server/scenarios { CommandResult, read_file, run_command }

fn with_tool(scene: fn()) { scenarios.run(main, autostart: false, scene) }

test "the story is printed, or else saved" with scenarios {
  with_tool(() => {
    printed = run_command("--level easy --seed 7 --animal goat")
    expect printed.exit_code == 0 and printed.stdout.contains("herd of goats")
    expect printed.stdout.starts_with("<svg ")
    expect run_command("-l easy -s 7 -a goat -o story") == CommandResult {}
    expect read_file("story") == printed.stdout
  })
}

test "a random riddle can be made again from the seed that it shows" with scenarios {
  with_tool(() => {
    first = run_command("--text").stdout
    (_, some(seed)) = first.cut_text(", seed ") else panic("the story shows its seed")
    expect run_command("--text --seed {seed.trim()}").stdout == first
  })
}

test "a wrong option exits with 2" with scenarios {
  with_tool(() => {
    result = run_command(each("--level tricky", "--seed -1", "--seed 4294967296", "--animal yak"))
    expect result.exit_code == 2 and result.stdout == ""
  })
}

test "a file that can't be saved exits with 1" with scenarios {
  with_tool(() => {
    expect run_command("-o nowhere/story")
      == CommandResult { exit_code: 1, stderr: "herd: \"nowhere/story\": no such file or folder\n" }
  })
}

test "the key is saved only on request, and never over the story" with scenarios {
  with_tool(() => {
    story = run_command("-s 7").stdout
    expect not story.contains("Undo")
    expect run_command("-s 7 --key key") == CommandResult { stdout: story }
    expect read_file("key") is some(saved) and saved.contains("Undo event 5")

    message = "herd: the key wasn't saved, because it would replace the story\n"
    expect run_command("-s 7 -o both -k ./both") == CommandResult { exit_code: 1, stderr: message }
    expect read_file("both") == story
  })
}
