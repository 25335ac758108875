// Puts a riddle's key together: the answer, the steps that lead back to it, and a table to check it
// by.
import ./amount { Amount }
import ./backward { Puzzle, Working }
import ./cast { Cast }
import ./check_table
import ./facts { Ending }
import ./riddle { Riddle }
import ./shares { owner }
import ./step { Bar, Piece, Step }
import ./sums { in_boxes, in_units }
import ./undoing
import ./wording

// The whole key. `check` is a table of the story played forward, whose first row is its headings.
pub data Key { steps: List<Step>, answer: Text, check: List<List<Text>> }

pub fn explain(riddle: Riddle, cast: Cast) -> Key {
  spec events = riddle.puzzle.events

  // After the step that finds the end, each event is undone in turn, from the last to the first.
  claim result.steps.size == events.size + if riddle.working.scale.boxes > 1 { 2 } else { 1 }
  claim every at, event in events {
    step = result.steps[events.size - at]
    step.heading == "Undo event {at + 1}"
      and step.recap == wording.event_sentence(event, cast)
      and undoing.bars_undo(step.bars, step.box_size, riddle, at)
  }

  claim result.check == check_table.of(riddle, cast)

  var steps: List<Step> = [finding_the_end(riddle, cast)]
  for at in reverse 0..riddle.puzzle.events.size { steps.push(undoing.explain(riddle, cast, at)) }
  if riddle.working.scale.boxes > 1 { steps.push(measuring(riddle, cast)) }

  herds = List.filled_by(riddle.puzzle.herders, herder => {
    "{cast.name(herder)} had {cast.count(riddle.start()[herder])}"
  })

  Key {
    steps,
    answer: "At the start, {wording.listed(herds)}.",
    check: check_table.of(riddle, cast),
  }
}

// Explains how the final facts give the final herds.
fn finding_the_end(riddle: Riddle, cast: Cast) -> Step {
  Puzzle { herders, facts, .. } = riddle.puzzle
  ending = riddle.working.ending

  // If every herd is told, there's nothing to work out, even if a teacher lists the total too.
  var herds = List.filled_by(herders, herder => Amount { animals: ending.herd(herder) })
  var lines = List<Text>()
  if facts.count(fact => fact is :has(_, _)) != herders {
    herds = ending.bars
    lines = working_in_units(ending, cast)
  }

  Step {
    kind: :ending,
    heading: "Start from the end",
    recap: facts.map(fact => wording.fact_sentence(fact, herders, cast)).join(" "),
    lines,
    bars: List.filled_by(herders, hand => {
      Bar { hand, label: "{cast.name(hand)} at the end", pieces: [Piece { amount: herds[hand] }] }
    }),
    box_size: ending.box_size,
  }
}

// The sentences that call one final herd a unit, and work out the unit and then every herd.
fn working_in_units(ending: Ending, cast: Cast) -> List<Text> {
  var others = List<Text>(), herds = List<Text>()
  for hand, bar in ending.bars {
    if hand != ending.yardstick { others.push("{cast.name(hand)} has {in_units(bar)}") }
    herds.push("{cast.name(hand)} has {ending.herd(hand)}")
  }

  counted: Text = if ending.measure is :has(who, _) {
    "{cast.name(who)} has"
  } else {
    "Together they have"
  }

  var lines: List<Text> = [
    "Call {cast.name(ending.yardstick)}'s herd 1 unit. {wording.listed(others)}.",
    "{counted} {in_units(ending.measured)}, which is {ending.count}.",
  ]
  if ending.measured != (Amount { boxes: 1 }) {
    lines.push("So 1 unit is {sums.solved(ending.measured, ending.count)} = {ending.box_size}.")
  }

  lines.push("At the end, {wording.listed(herds)}.")
  lines
}

// Explains how the two pictures of the original herd give the size of a box.
fn measuring(riddle: Riddle, cast: Cast) -> Step {
  Working { scale, amounts, box_size, .. } = riddle.working
  drawn = Amount { boxes: scale.boxes }
  found = amounts[0][owner].plus(Amount { animals: scale.borrowed })
  spare = Amount { boxes: drawn.boxes - found.boxes }

  var lines: List<Text> = ["{cast.name(owner)}'s original herd is {in_boxes(amounts[0][owner])}."]
  if scale.borrowed > 0 {
    lines.push("With {wording.the_borrowed(scale.borrowed, cast)}, it's {in_boxes(found)}.")
  }

  lines.push(
    "We drew that as {in_boxes(drawn)}, so the other {in_boxes(spare)} must hold {found.animals}."
  )
  if spare.boxes > 1 {
    lines.push("One box holds {found.animals} ÷ {spare.boxes} = {box_size}.")
  }

  for herder, amount in amounts[0][..riddle.puzzle.herders] {
    if amount.boxes == 0 { continue }
    animals = if amount.animals > 0 { " + {amount.animals}" } else { "" }
    lines.push(
      "{cast.name(herder)} began with {amount.boxes} × {box_size}{animals} = {amount.value(box_size)}."
    )
  }

  bars: List<Bar> = [
    Bar { hand: owner, label: "as we drew it", pieces: [Piece { amount: drawn }] },
    Bar { hand: owner, label: "as we found it", pieces: [Piece { amount: found }] },
  ]
  Step { kind: :measuring, heading: "Measure a box", lines, bars, box_size }
}
