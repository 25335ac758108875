// Where the pages go. The scripts in test/ try the links and redirections that a fake disk can't.
import server/scenarios { CommandResult, read_file, run_command, write_file }
import ../main { with_tool }

test "the story is printed, or else saved" with scenarios {
  with_tool(() => {
    printed = run_command("--level easy --seed 7 --animal goat")
    expect printed.exit_code == 0 and printed.stdout.contains("herd of goats")
    expect printed.stdout.starts_with("<svg ")
    expect run_command("-l easy -s 7 -a goat -o story") == CommandResult {}
    expect read_file("story") == printed.stdout
  })
}

test "files that are already there are replaced whole" with scenarios {
  with_tool(() => {
    for name in ["story", "key"] {
      write_file("./{name}", "an older and longer page\n".repeat(500))
    }

    expect run_command("-s 7 --text -o story -k key") == CommandResult {}
    expect read_file("story") == run_command("-s 7 --text -k fresh").stdout
    expect read_file("key") == read_file("fresh")
  })
}

test "the key is saved only on request, and never over the story" with scenarios {
  with_tool(() => {
    story = run_command("-s 7").stdout
    expect not story.contains("Undo")
    expect run_command("-s 7 --key key") == CommandResult { stdout: story }
    expect read_file("key") is some(saved) and saved.contains("Undo event 5")

    message = "herd: the key wasn't saved, because it would replace the story\n"
    expect run_command("-s 7 -o both -k ./both") == CommandResult { exit_code: 1, stderr: message }
    expect read_file("both") == story
  })
}

test "on Letter too, the key never replaces the story" with scenarios {
  with_tool(() => {
    result = run_command("--seed 1 --paper letter --out page.svg --key page.svg")
    expect result.exit_code == 1 and result.stdout == "" and result.stderr.contains("replace")
    expect read_file("page.svg") == run_command("--seed 1 --paper letter").stdout
  })
}

test "a file that can't be saved exits with 1" with scenarios {
  with_tool(() => {
    expect run_command("-o nowhere/story")
      == CommandResult { exit_code: 1, stderr: "herd: \"nowhere/story\": no such file or folder\n" }
  })
}

test "a key that can't be saved exits with 1" with scenarios {
  with_tool(() => {
    expect run_command("-o story -k nowhere/key")
      == CommandResult { exit_code: 1, stderr: "herd: \"nowhere/key\": no such file or folder\n" }
  })
}
