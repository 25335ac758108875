// The algebra behind the claims of backward.stet.
part of backward

// What `moved_by` returns stands for the animals that really moved.
proof fn moved_is_true(
  transfer: Transfer,
  after: Amounts,
  herders: Herders,
  scale: Scale,
  is_untouched: Bool,
  moved: Amount,
  stages: [Stage],
  at: Int,
) {
  require 0 <= at, describes(after, stages, at + 1, herders, scale)

  spec (start, earlier, later) = (stages[0].herds, stages[at], stages[at + 1])
  spec from = transfer.from
  spec count = earlier.herds[from] - later.herds[from]

  require story.follows(start, earlier, :transfer(transfer), later)
  require not is_untouched or earlier.herds[from] == start[from] + earlier.owed[from]
  require moved_by(transfer, after, herders, scale, is_untouched) == moved

  claim stands_for(moved, count, scale, start)

  whole = start[owner] + scale.borrowed
  match transfer.portion {
    :gift(_) => {}
    :double => {
      amount.scaling_is_true(after[transfer.to], 2 * count, 1, 2, moved, count, scale.boxes, whole)
    }
    :share(share) => {
      Fraction { numerator, denominator } = share.fraction
      extra = Amount { animals: share.extra }
      (known, known_count, parts) = if scale.measures(transfer, herders) {
        (Amount { boxes: scale.boxes }, whole, denominator)
      } else {
        (after[from].plus(extra), later.herds[from] + share.extra, denominator - numerator)
      }

      amount.scaling_is_true(
        known,
        known_count,
        numerator,
        parts,
        moved.minus(extra),
        count - share.extra,
        scale.boxes,
        whole,
      )
    }
  }
}

// Passing the moved animals back gives the herds before the transfer.
proof fn putting_back_is_true(
  transfer: Transfer,
  after: Amounts,
  herders: Herders,
  scale: Scale,
  moved: Amount,
  before: Amounts,
  stages: [Stage],
  at: Int,
) {
  require 0 <= at, describes(after, stages, at + 1, herders, scale)

  spec (from, to) = (transfer.from, transfer.to)

  require story.follows(stages[0].herds, stages[at], :transfer(transfer), stages[at + 1])
  require stands_for(
    moved,
    stages[at].herds[from] - stages[at + 1].herds[from],
    scale,
    stages[0].herds,
  )
  require before[from] == after[from].plus(moved), before[to] == after[to].minus(moved)
  require every hand in 0..max_hands { hand == from or hand == to or before[hand] == after[hand] }

  claim describes(before, stages, at, herders, scale)

  prove every hand in 0..max_hands {
    hand >= herders or stands_for(before[hand], stages[at].herds[hand], scale, stages[0].herds)
  } by {
    if hand < herders {
      prove stands_for(after[hand], stages[at + 1].herds[hand], scale, stages[0].herds)
      cases hand == from
      cases hand == to
    }
  }
}

// Once a box is measured, each amount is a number.
proof fn measuring_is_true(working: Working, stages: [Stage], herders: Herders) {
  spec (amounts, scale) = (working.amounts, working.scale)

  require 0 < stages.size == amounts.size
  require every at in 0..stages.size { describes(amounts[at], stages, at, herders, scale) }

  spec original = amounts[0][owner]

  require original.boxes < scale.boxes
  require working.box_size * (scale.boxes - original.boxes) == original.animals + scale.borrowed

  claim agrees(working, stages, herders)

  whole = stages[0].herds[owner] + scale.borrowed
  prove stands_for(original, stages[0].herds[owner], scale, stages[0].herds)
  multiply_both_sides(
    working.box_size * (scale.boxes - original.boxes),
    original.animals + scale.borrowed,
    scale.boxes,
  )
  scaling_keeps_order(whole, scale.boxes * working.box_size, scale.boxes - original.boxes)
  prove whole == scale.boxes * working.box_size
  prove every at in 0..stages.size {
    every hand in 0..herders {
      stages[at].herds[hand]
        == amounts[at][hand].boxes * working.box_size + amounts[at][hand].animals
    }
  } by {
    bar = amounts[at][hand]
    prove stands_for(bar, stages[at].herds[hand], scale, stages[0].herds)
    multiply_both_sides(whole, scale.boxes * working.box_size, bar.boxes)
    scaling_keeps_order(
      stages[at].herds[hand] - bar.animals,
      bar.boxes * working.box_size,
      scale.boxes,
    )
  }
}
