// The steps of the key that each undo one event.
part proofs/undoing

import ./amount { Amount }
import ./cast { Cast }
import ./riddle { Riddle }
import ./shares { owner }
import ./step { Bar, Fate, Piece, Step }
import ./story { Fraction, Hand, Share, Transfer }
import ./sums { addition, in_boxes, subtraction, term }
import ./wording

spec fn worth(amount: Amount, box_size: Int) -> Int { amount.boxes * box_size + amount.animals }

// How many animals are in the pieces that have this fate.
spec fn held(pieces: [Piece], fate: Fate, box_size: Int) -> Int {
  pieces.sum(piece => if piece.fate == fate { worth(piece.amount, box_size) } else { 0 })
}

// Whether a bar turns a herd of `after` animals into one of `before`, by putting some back or by
// taking some off.
spec fn turns(bar: Bar, after: Int, before: Int, box_size: Int) -> Bool {
  stays = held(bar.pieces, :stays, box_size)
  stays + held(bar.pieces, :taken_off, box_size) == after
    and stays + held(bar.pieces, :put_back, box_size) == before
}

// Whether one herder's bars do that between them. A share that's undone by counting parts has two,
// and the second starts where the first ends.
spec fn lead(bars: [Bar], after: Int, before: Int, box_size: Int) -> Bool {
  match bars {
    [] => before == after
    [bar] => turns(bar, after, before, box_size)
    [first, second] => {
      between = after + held(first.pieces, :put_back, box_size)
      turns(first, after, between, box_size) and turns(second, between, before, box_size)
    }
    else => false
  }
}

// Whether the bars lead from each herder's true herd after the event at `at` to the one before it.
pub spec fn bars_undo(bars: [Bar], box_size: Int, riddle: Riddle, at: Int) -> Bool {
  0 <= at < riddle.stages.size - 1 and every herder in 0..riddle.puzzle.herders {
    (before, after) = (riddle.stages[at].herds[herder], riddle.stages[at + 1].herds[herder])
    lead(bars.filter(bar => bar.hand == herder), after, before, box_size)
  }
}

// One herder's herd on both sides of an event.
data Change { hand: Hand, name: Text, before: Amount, after: Amount }

fn change(riddle: Riddle, cast: Cast, at: Size, hand: Hand) -> Change {
  amounts = riddle.working.amounts
  Change { hand, name: cast.name(hand), before: amounts[at][hand], after: amounts[at + 1][hand] }
}

fn Change.lost(self) -> Amount { @before.minus(@after) }
fn Change.gained(self) -> Amount { @after.minus(@before) }

fn Change.bar(self, take pieces: List<Piece>) -> Bar {
  Bar { hand: @hand, label: "{@name} before", pieces }
}

// Whether one bar undoes the change.
spec fn undoes(bar: Bar, change: Change, box_size: Int) -> Bool {
  bar.hand == change.hand
    and turns(bar, worth(change.after, box_size), worth(change.before, box_size), box_size)
}

fn put_back(edit step: Step, giver: Change) {
  claim step.bars.size == old step.bars.size + 1
    and step.bars[..step.bars.size - 1] == old step.bars
  claim undoes(step.bars[step.bars.size - 1], giver, step.box_size)

  step.lines.push("{giver.name} had {addition(giver.after, giver.lost())}.")
  step.bars.push(giver.bar([
    Piece { amount: giver.after },
    Piece { amount: giver.lost(), fate: :put_back },
  ]))
}

fn take_off(edit step: Step, receiver: Change) {
  claim step.bars.size == old step.bars.size + 1
    and step.bars[..step.bars.size - 1] == old step.bars
  claim undoes(step.bars[step.bars.size - 1], receiver, step.box_size)

  gained = receiver.gained()
  step.lines.push("{receiver.name} had {subtraction(receiver.after, gained)}.")
  step.bars.push(receiver.bar([
    Piece { amount: receiver.before },
    Piece { amount: gained, fate: :taken_off },
  ]))
}

// Explains how the event at `at` is undone.
pub fn explain(riddle: Riddle, cast: Cast, at: Size) -> Step {
  require at < riddle.puzzle.events.size
  claim result.heading == "Undo event {at + 1}"
  claim result.recap == wording.event_sentence(riddle.puzzle.events[at], cast)
  claim bars_undo(result.bars, result.box_size, riddle, at)

  event = riddle.puzzle.events[at]
  var step = Step {
    kind: :undoing,
    heading: "Undo event {at + 1}",
    recap: wording.event_sentence(event, cast),
    lines: [],
    bars: [],
    box_size: riddle.working.box_size,
  }

  match event {
    :borrow(loan) => take_off(edit step, change(riddle, cast, at, loan.borrower))
    :repay(loan) => put_back(edit step, change(riddle, cast, at, loan.borrower))
    :transfer(transfer) => undo_transfer(edit step, transfer, riddle, cast, at)
  }

  step
}

fn undo_transfer(edit step: Step, transfer: Transfer, riddle: Riddle, cast: Cast, at: Size) {
  proved require at < riddle.puzzle.events.size and riddle.puzzle.events[at] == :transfer(transfer)
  proved require step.bars.is_empty() and step.box_size == riddle.working.box_size
  claim bars_undo(step.bars, step.box_size, riddle, at)

  herders = riddle.puzzle.herders
  scale = riddle.working.scale
  giver = change(riddle, cast, at, transfer.from)
  receiver = change(riddle, cast, at, transfer.to)
  moved = in_boxes(giver.lost())

  spec (before, after) = (riddle.stages[at].herds, riddle.stages[at + 1].herds)
  prove worth(giver.before, step.box_size) == before[transfer.from]
  prove worth(giver.after, step.box_size) == after[transfer.from]

  // The working only follows the herders, so a visitor's amounts mean nothing.
  prove if transfer.to < herders {
    worth(receiver.before, step.box_size) == before[transfer.to]
      and worth(receiver.after, step.box_size) == after[transfer.to]
  }

  match transfer.portion {
    :gift(_) => put_back(edit step, giver)
    :double(_) => {
      step.lines.push(
        "The gift is half of {receiver.name}'s herd: {term(receiver.after)} ÷ 2 = {moved}."
      )
      put_back(edit step, giver)
    }
    :share(share) if shares.method(riddle.puzzle.events, at, herders, scale) == :in_boxes => {
      taken = giver.lost().minus(Amount { animals: share.extra })
      step.lines.push("Draw {original_herd(riddle, cast)} as {scale.boxes} equal boxes.")
      step.lines.push(
        "{receiver.name} took {wording.fraction_words(share.fraction)}, which is {in_boxes(taken)}{if share.extra > 0 { ", and {share.extra} more" } else { "" }}."
      )
      put_back(edit step, giver)
    }
    :share(share) => {
      if share.basis == :original {
        proof story.untouched_is_original(riddle.puzzle.events, riddle.stages, at, transfer.from)
      }

      count_parts(edit step, share, giver)
      if transfer.to < herders {
        step.lines.push("{receiver.name} took {subtraction(giver.before, giver.after)}.")
      }
    }
  }

  spec givers = step.bars
  prove lead(givers, after[transfer.from], before[transfer.from], step.box_size)
  prove every bar in givers { bar.hand == transfer.from }
  if transfer.to < herders { take_off(edit step, receiver) }
}

// Finds the size of one part from the parts that a share left behind.
fn count_parts(edit step: Step, share: Share, giver: Change) {
  spec with_extra = worth(giver.after, old step.box_size) + share.extra
  spec herd = worth(giver.before, old step.box_size)

  proved require step.bars.is_empty()
  proved require with_extra * share.fraction.denominator
    == herd * (share.fraction.denominator - share.fraction.numerator)
  claim step.bars.size == 2 and step.bars[0].hand == giver.hand and step.bars[1].hand == giver.hand
  claim turns(step.bars[0], worth(giver.after, step.box_size), with_extra, step.box_size)
  claim turns(step.bars[1], with_extra, herd, step.box_size)

  Fraction { numerator, denominator } = share.fraction
  kept = denominator - numerator
  extra = Amount { animals: share.extra }
  left = giver.after.plus(extra)
  part = left.scaled(1, kept) else panic("the solver has cut the same amount into these parts")

  var after = Bar {
    hand: giver.hand,
    label: "{giver.name} after",
    pieces: [Piece { amount: giver.after }],
  }

  if share.extra > 0 {
    step.lines.push("Put back the extra {share.extra}: {addition(giver.after, extra)}.")
    after.label = "with the extra"
    after.pieces.push(Piece { amount: extra, fate: :put_back })
  }

  one_part = wording.fraction_words(Fraction { numerator: 1, denominator })
  kept_parts = wording.fraction_words(Fraction { numerator: kept, denominator })
  subject = if share.extra > 0 { "That" } else { "What {giver.name} kept" }
  step.lines.push(
    if kept == 1 {
      "{subject} is {one_part} of the herd."
    } else {
      "{subject} is {kept_parts}, so {one_part} is {term(left)} ÷ {kept} = {in_boxes(part)}."
    }
  )
  step.lines.push("{giver.name} had {denominator} × {term(part)} = {in_boxes(giver.before)}.")

  parts = List.filled_by(denominator, index => {
    Piece { amount: part, fate: if index < kept { :stays } else { :put_back } }
  })

  proof equal_parts_add_up(parts, part, kept, step.box_size, denominator)
  prove worth(part, step.box_size) * kept == with_extra
  prove worth(part, step.box_size) * denominator == herd
  step.bars.push(after)
  step.bars.push(giver.bar(parts))
}

// The herd that's drawn as boxes.
fn original_herd(riddle: Riddle, cast: Cast) -> Text {
  borrowed = riddle.working.scale.borrowed
  herd = "{cast.name(owner)}'s original herd"
  if borrowed == 0 { herd } else { "{herd}, counting {wording.the_borrowed(borrowed, cast)}," }
}
