// The command: reads the options, makes one riddle, and prints or saves it.
import cli
import error
import io
import system
import ./cast { Animal }
import ./fitting
import ./key
import ./key_page
import ./key_text
import ./level { Level }
import ./maker
import ./page { Paper }
import ./refusal { Refusal }
import ./script { Script }
import ./story_page
import ./wording

// Makes a riddle about sharing out a herd, which is best solved by working backward.
data Options {
  level: Level = :medium,  // how long and how hard the story is
  seed: u32?,              // the riddle's number, which is chosen at random if it's left out
  animal: Animal?,         // what's in the herd
  story: cli.File?,        // tell the people and events in this file, as README.md describes
  out: cli.File?,          // save the story here, and don't print it
  key: cli.File?,          // also save the answer key here
  paper: Paper = :a4,      // the size of the pages
  text: Bool,              // write plain text, and not SVG
}

Options is cli.Cli {
  level as "-l --level",
  seed as "-s --seed",
  animal as "-a --animal",
  story as "--story",
  out as "-o --out",
  key as "-k --key",
  paper as "--paper"
}

// A random seed is kept short enough to copy from a printed page.
const random_seeds = 1_000_000

// Whether the key is bound for the file that gets the story.
fn Options.pages_clash(self) -> Bool {
  key_file = @key else return false
  if @out is some(out) { return io.is_same_file(out.path(), key_file.path()) }

  // A link to standard output replaces nothing, since the key is then printed after the story.
  io.stat_no_follow(key_file.path())?.kind == :file
    and io.is_same_file("/dev/stdout", key_file.path())
}

// Whether either page is bound for this file. A terminal or a pipe holds nothing to replace.
fn Options.would_replace(self, file: Path) -> Bool {
  io.stat(file)?.kind == :file
    and (io.is_same_file(file, @out?.path() else "/dev/stdout")
      or @key is some(key_file) and io.is_same_file(file, key_file.path()))
}

fn Options.read_story(self) -> Script? {
  file = (try @story).path()
  text = io.read_text(file) catch e {
    fail Refusal { message: "the story file can't be read: {e}" }
  }

  // If several things are wrong, the teacher is told the first of these.
  match script.read(text) {
    :no_events => fail Refusal { message: "the story file has no events" }
    _ if @would_replace(file) => fail Refusal {
      message: "the story file would be replaced by a page",
    }
    :refused(refusal) => fail refusal
    :story(own) => own
  }
}

fn run(options: Options) {
  (level, seed) = (options.level, options.seed else u32(Random.below(random_seeds)))
  drawn = cast.choose(seed, options.animal)
  (riddle, people, source) = match options.read_story() {
    some(own) => (fitting.make(own, level, seed), drawn.with_names(own.names), "own story, ")
    none => (maker.make(level, seed), drawn, "")
  }

  label = "Sharing Out the Herd: {source}level {level.name}, seed {seed}"

  telling = wording.tell(riddle.puzzle, people)
  story: Text = if options.text {
    "{telling.plain_text()}\n{label}\n"
  } else {
    story_page.draw(riddle.puzzle, people, label, options.paper)
  }

  // This is asked both before and after the story is saved. A save puts a new file in place of the
  // one that standard output may lead to, and a missing file is the same as no other.
  clashed = options.pages_clash()
  io.save_or_print(options.out?.path(), add => add(story))

  key_file = options.key else return
  if clashed or options.pages_clash() {
    fail error.other("the key wasn't saved, because it would replace the story")
  }

  explained = key.explain(riddle, people)
  answers: Text = if options.text {
    "{key_text.write(explained)}\n{label}\n"
  } else {
    key_page.draw(explained, telling.title, label, options.paper)
  }

  io.save_or_print(key_file.path(), add => add(answers))
}

fn main() -> u8 {
  options = cli.read<Options>("herd") catch e { return cli.report(e) }
  run(options) catch e {
    if e is Refusal(refusal) {
      return io.report(1, "herd: {system.unquoted_line(refusal.message)}")
    }

    return io.report(1, "herd: {e}")
  }

  0
}
