// The algebra behind the claims of backward.stet.
part of backward

// What `moved_by` returns stands for the animals that really moved.
proof fn moved_is_true(
  transfer: Transfer,
  after: Amounts,
  herders: Herders,
  scale: Scale,
  is_untouched: Bool,
  moved: Amount,
  stages: [Stage],
  at: Int,
) {
  require 0 <= at, describes(after, stages, at + 1, herders, scale)

  spec (start, earlier, later) = (stages[0].herds, stages[at], stages[at + 1])
  spec from = transfer.from
  spec count = earlier.herds[from] - later.herds[from]

  require story.follows(start, earlier, :transfer(transfer), later)
  require not is_untouched or earlier.herds[from] == start[from] + earlier.owed[from]
  require moved_by(transfer, after, herders, scale, is_untouched) == moved

  claim stands_for(moved, count, scale, start)

  whole = start[owner] + scale.borrowed
  match transfer.portion {
    :gift(_) | :double(_) => {}
    :share(share) => {
      Fraction { numerator, denominator } = share.fraction
      extra = Amount { animals: share.extra }
      (known, known_count, parts) = if scale.measures(transfer, herders, is_untouched) {
        (Amount { boxes: scale.boxes }, whole, denominator)
      } else {
        (after[from].plus(extra), later.herds[from] + share.extra, denominator - numerator)
      }

      amount.scaling_is_true(
        known,
        known_count,
        numerator,
        parts,
        moved.minus(extra),
        count - share.extra,
        scale.boxes,
        whole,
      )
    }
  }
}

// Once a box is measured, each amount is a number.
proof fn measuring_is_true(working: Working, stages: [Stage], herders: Herders) {
  spec (amounts, scale) = (working.amounts, working.scale)

  require 0 < stages.size == amounts.size
  require every at in 0..stages.size { describes(amounts[at], stages, at, herders, scale) }

  spec original = amounts[0][owner]

  require original.boxes < scale.boxes
  require working.box_size * (scale.boxes - original.boxes) == original.animals + scale.borrowed

  claim agrees(working, stages, herders)

  whole = stages[0].herds[owner] + scale.borrowed

  // So every start that fits has the same original herd, which fixes all the other amounts.
  prove whole == scale.boxes * working.box_size
}
