// The table at the foot of the key, which plays the story forward from the answer.
import ./cast { Cast }
import ./riddle { Riddle }
import ./story { Herds, Stage, max_hands }

pub const heading: Str = "Check by playing the story forward"

// Whether a row has each person's true herd, then any animals that are on loan, and ends with the
// number that the story began with.
spec fn row_is_true(row: [Text], stage: Stage, hands: Int, start: Herds) -> Bool {
  0 <= hands <= max_hands
    and hands + 2 <= row.size <= hands + 3
    and (every hand in 0..hands { row[hand + 1] == "{stage.herds[hand]}" })
    and (row.size == hands + 2 or row[hands + 1] == "{stage.owed.sum()}")
    and row[row.size - 1] == "{start.sum()}"
}

// Returns the headings, and then a row for each stage. The last column is added up afresh in each
// row, so that a reader sees that it never changes.
pub fn of(riddle: Riddle, cast: Cast) -> List<List<Text>> {
  claim result.size == riddle.stages.size + 1
  claim every hand in 0..riddle.puzzle.hands() { result[0][hand + 1] == cast.names[hand] }
  claim every at, stage in riddle.stages {
    row_is_true(result[at + 1], stage, riddle.puzzle.hands(), riddle.start())
  }

  hands = riddle.puzzle.hands()
  has_loan = riddle.puzzle.events.any(event => event is :borrow(_))

  var headings: List<Text> = ["After"]
  headings.extend(cast.names[..hands])
  headings.append(if has_loan { ["On loan", "All but loans"] } else { ["In all"] })

  var rows: List<List<Text>> = [headings]
  for at, stage in riddle.stages {
    invariant rows.size == at + 1

    // Below the headings, each stage so far has its row.
    invariant every done in 0..at {
      row_is_true(rows[done + 1], riddle.stages[done], hands, riddle.start())
    }

    var row: List<Text> = [if at == 0 { "the start" } else { "event {at}" }]
    for herd in stage.herds[..hands] { row.push("{herd}") }
    if has_loan { row.push("{stage.owed.sum()}") }
    row.push("{stage.herds.sum() - stage.owed.sum()}")
    rows.push(row)
  }

  rows
}
