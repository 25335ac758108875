// The algebra behind the claims of backward.stet.
part of backward

// What `moved_by` returns stands for the animals that really moved.
proof fn moved_is_true(
  puzzle: Puzzle,
  at: Size,
  transfer: Transfer,
  after: Amounts,
  scale: Scale,
  moved: Amount,
  stages: [Stage],
) {
  require at < puzzle.events.size, puzzle.events[at] == :transfer(transfer)
  require story.is_history(puzzle.events, stages)
  require describes(after, stages, at + 1, puzzle.herders, scale)
  require moved_by(puzzle, at, transfer, after, scale) == moved

  spec (start, earlier, later) = (stages[0].herds, stages[at], stages[at + 1])
  spec from = transfer.from
  spec count = earlier.herds[from] - later.herds[from]

  claim stands_for(moved, count, scale, start)

  if story.leaves_alone(puzzle.events[..at], from) {
    story.untouched_is_original(puzzle.events, stages, at, from)
  }

  whole = start[owner] + scale.borrowed
  match transfer.portion {
    :gift(_) | :double(_) => {}
    :share(share) => {
      Fraction { numerator, denominator } = share.fraction
      extra = Amount { animals: share.extra }
      method = shares.method(puzzle.events, at, puzzle.herders, scale)
      (known, known_count, parts) = if method == :in_boxes {
        (Amount { boxes: scale.boxes }, whole, denominator)
      } else {
        (after[from].plus(extra), later.herds[from] + share.extra, denominator - numerator)
      }

      amount.scaling_is_true(
        known,
        known_count,
        numerator,
        parts,
        moved.minus(extra),
        count - share.extra,
        scale.boxes,
        whole,
      )
    }
  }
}

// Once a box is measured, each amount is a number.
proof fn measuring_is_true(working: Working, stages: [Stage], herders: Herders) {
  spec (amounts, scale) = (working.amounts, working.scale)

  require 0 < stages.size == amounts.size
  require every at in 0..stages.size { describes(amounts[at], stages, at, herders, scale) }

  spec original = amounts[0][owner]

  require original.boxes < scale.boxes
  require working.box_size * (scale.boxes - original.boxes) == original.animals + scale.borrowed

  claim agrees(working, stages, herders)

  whole = stages[0].herds[owner] + scale.borrowed

  // So every start that fits has the same original herd, which fixes all the other amounts.
  prove whole == scale.boxes * working.box_size
}
