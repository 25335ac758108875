// Explains a riddle's working as steps, each with a few sentences and a bar diagram.
part proofs/key

import ./amount { Amount }
import ./backward { Puzzle, Working }
import ./cast { Cast }
import ./check_table
import ./facts { Ending }
import ./riddle { Riddle }
import ./shares { owner }
import ./story { Fraction, Hand, Share, Transfer }
import ./sums { addition, in_boxes, in_units, subtraction, term }
import ./wording

// What undoing an event does with a piece of a herd.
pub type Fate = stays | put_back | taken_off

pub data Piece { amount: Amount, fate: Fate = :stays }
pub data Bar { hand: Hand, label: Text, pieces: List<Piece> }

// A key finds the final herds, undoes each event, and then measures any boxes.
pub type Kind = ending | undoing | measuring

// `recap` quotes the story. A box's size sets its width, even while it isn't shown.
pub data Step {
  kind: Kind,
  heading: Text,
  recap: Text = "",
  lines: List<Text>,
  bars: List<Bar>,
  box_size: Int,
}

// Whether a box's size is shown. It's the unknown while the events are being undone.
pub fn Step.is_measured(self) -> Bool { @kind != :undoing }

// The ending's boxes are called units, since they aren't the size of the boxes that the original
// herd is drawn with.
pub fn Step.in_words(self, amount: Amount) -> Text {
  if @kind == :ending { in_units(amount) } else { in_boxes(amount) }
}

spec fn worth(amount: Amount, box_size: Int) -> Int { amount.boxes * box_size + amount.animals }

// How many animals are in the pieces that have this fate.
spec fn held(pieces: [Piece], fate: Fate, box_size: Int) -> Int {
  pieces.sum(piece => if piece.fate == fate { worth(piece.amount, box_size) } else { 0 })
}

// Whether a bar turns a herd of `after` animals into one of `before`, by putting some back or by
// taking some off.
spec fn turns(bar: Bar, after: Int, before: Int, box_size: Int) -> Bool {
  stays = held(bar.pieces, :stays, box_size)
  stays + held(bar.pieces, :taken_off, box_size) == after
    and stays + held(bar.pieces, :put_back, box_size) == before
}

// Whether one herder's bars do that between them. A share that's undone by counting parts has two,
// and the second starts where the first ends.
spec fn lead(bars: [Bar], after: Int, before: Int, box_size: Int) -> Bool {
  match bars {
    [] => before == after
    [bar] => turns(bar, after, before, box_size)
    [first, second] => {
      between = after + held(first.pieces, :put_back, box_size)
      turns(first, after, between, box_size) and turns(second, between, before, box_size)
    }
    else => false
  }
}

// Whether the bars lead from each herder's true herd after the event at `at` to the one before it.
spec fn bars_undo(bars: [Bar], box_size: Int, riddle: Riddle, at: Int) -> Bool {
  0 <= at < riddle.stages.size - 1 and every herder in 0..riddle.puzzle.herders {
    (before, after) = (riddle.stages[at].herds[herder], riddle.stages[at + 1].herds[herder])
    lead(bars.filter(bar => bar.hand == herder), after, before, box_size)
  }
}

pub fn Bar.total(self) -> Amount {
  var total = Amount {}
  for piece in @pieces {
    if piece.fate != :taken_off { total = total.plus(piece.amount) }
  }

  total
}

// One herder's herd on both sides of an event.
data Change { hand: Hand, name: Text, before: Amount, after: Amount }

fn change(riddle: Riddle, cast: Cast, at: Size, hand: Hand) -> Change {
  amounts = riddle.working.amounts
  Change { hand, name: cast.name(hand), before: amounts[at][hand], after: amounts[at + 1][hand] }
}

fn Change.lost(self) -> Amount { @before.minus(@after) }
fn Change.gained(self) -> Amount { @after.minus(@before) }

fn Change.bar(self, take pieces: List<Piece>) -> Bar {
  Bar { hand: @hand, label: "{@name} before", pieces }
}

// Whether one bar undoes the change.
spec fn undoes(bar: Bar, change: Change, box_size: Int) -> Bool {
  bar.hand == change.hand
    and turns(bar, worth(change.after, box_size), worth(change.before, box_size), box_size)
}

fn Step.put_back(edit self, giver: Change) {
  claim @bars.size == old @bars.size + 1 and @bars[..@bars.size - 1] == old @bars
  claim undoes(@bars[@bars.size - 1], giver, @box_size)

  @lines.push("{giver.name} had {addition(giver.after, giver.lost())}.")
  @bars.push(giver.bar([
    Piece { amount: giver.after },
    Piece { amount: giver.lost(), fate: :put_back },
  ]))
}

fn Step.take_off(edit self, receiver: Change) {
  claim @bars.size == old @bars.size + 1 and @bars[..@bars.size - 1] == old @bars
  claim undoes(@bars[@bars.size - 1], receiver, @box_size)

  gained = receiver.gained()
  @lines.push("{receiver.name} had {subtraction(receiver.after, gained)}.")
  @bars.push(receiver.bar([
    Piece { amount: receiver.before },
    Piece { amount: gained, fate: :taken_off },
  ]))
}

// Explains how the event at `at` is undone.
fn undoing(riddle: Riddle, cast: Cast, at: Size) -> Step {
  require at < riddle.puzzle.events.size
  claim result.heading == "Undo event {at + 1}"
  claim result.recap == wording.event_sentence(riddle.puzzle.events[at], cast)
  claim bars_undo(result.bars, result.box_size, riddle, at)

  event = riddle.puzzle.events[at]
  var step = Step {
    kind: :undoing,
    heading: "Undo event {at + 1}",
    recap: wording.event_sentence(event, cast),
    lines: [],
    bars: [],
    box_size: riddle.working.box_size,
  }

  match event {
    :borrow(loan) => step.take_off(change(riddle, cast, at, loan.borrower))
    :repay(loan) => step.put_back(change(riddle, cast, at, loan.borrower))
    :transfer(transfer) => step.undo_transfer(transfer, riddle, cast, at)
  }

  step
}

fn Step.undo_transfer(edit self, transfer: Transfer, riddle: Riddle, cast: Cast, at: Size) {
  proved require at < riddle.puzzle.events.size and riddle.puzzle.events[at] == :transfer(transfer)
  proved require @bars.is_empty() and @box_size == riddle.working.box_size
  claim bars_undo(@bars, @box_size, riddle, at)

  herders = riddle.puzzle.herders
  scale = riddle.working.scale
  giver = change(riddle, cast, at, transfer.from)
  receiver = change(riddle, cast, at, transfer.to)
  moved = in_boxes(giver.lost())

  spec (before, after) = (riddle.stages[at].herds, riddle.stages[at + 1].herds)
  prove worth(giver.before, @box_size) == before[transfer.from]
  prove worth(giver.after, @box_size) == after[transfer.from]
  prove if transfer.to < herders {
    worth(receiver.before, @box_size) == before[transfer.to]
      and worth(receiver.after, @box_size) == after[transfer.to]
  }

  match transfer.portion {
    :gift(_) => @put_back(giver)
    :double(_) => {
      @lines.push(
        "The gift is half of {receiver.name}'s herd: {term(receiver.after)} ÷ 2 = {moved}."
      )
      @put_back(giver)
    }
    :share(share) if shares.method(riddle.puzzle.events, at, herders, scale) == :in_boxes => {
      taken = giver.lost().minus(Amount { animals: share.extra })
      @lines.push("Draw {original_herd(riddle, cast)} as {scale.boxes} equal boxes.")
      @lines.push(
        "{receiver.name} took {wording.fraction_words(share.fraction)}, which is {in_boxes(taken)}{if share.extra > 0 { ", and {share.extra} more" } else { "" }}."
      )
      @put_back(giver)
    }
    :share(share) => {
      if share.basis == :original {
        proof story.untouched_is_original(riddle.puzzle.events, riddle.stages, at, transfer.from)
      }

      @count_parts(share, giver)
      if transfer.to < herders {
        @lines.push("{receiver.name} took {subtraction(giver.before, giver.after)}.")
      }
    }
  }

  spec givers = @bars
  prove lead(givers, after[transfer.from], before[transfer.from], @box_size)
  prove every bar in givers { bar.hand == transfer.from }
  if transfer.to < herders { @take_off(receiver) }
  prove @bars.filter(bar => bar.hand == transfer.from) == givers
}

// Finds the size of one part from the parts that a share left behind.
fn Step.count_parts(edit self, share: Share, giver: Change) {
  spec with_extra = worth(giver.after, old @box_size) + share.extra
  spec herd = worth(giver.before, old @box_size)

  proved require @bars.is_empty()
  proved require with_extra * share.fraction.denominator
    == herd * (share.fraction.denominator - share.fraction.numerator)
  claim @bars.size == 2 and @bars[0].hand == giver.hand and @bars[1].hand == giver.hand
  claim turns(@bars[0], worth(giver.after, @box_size), with_extra, @box_size)
  claim turns(@bars[1], with_extra, herd, @box_size)

  Fraction { numerator, denominator } = share.fraction
  kept = denominator - numerator
  extra = Amount { animals: share.extra }
  left = giver.after.plus(extra)
  part = left.scaled(1, kept) else panic("the solver has cut the same amount into these parts")

  var after = Bar {
    hand: giver.hand,
    label: "{giver.name} after",
    pieces: [Piece { amount: giver.after }],
  }

  if share.extra > 0 {
    @lines.push("Put back the extra {share.extra}: {addition(giver.after, extra)}.")
    after.label = "with the extra"
    after.pieces.push(Piece { amount: extra, fate: :put_back })
  }

  one_part = wording.fraction_words(Fraction { numerator: 1, denominator })
  kept_parts = wording.fraction_words(Fraction { numerator: kept, denominator })
  subject = if share.extra > 0 { "That" } else { "What {giver.name} kept" }
  @lines.push(
    if kept == 1 {
      "{subject} is {one_part} of the herd."
    } else {
      "{subject} is {kept_parts}, so {one_part} is {term(left)} ÷ {kept} = {in_boxes(part)}."
    }
  )
  @lines.push("{giver.name} had {denominator} × {term(part)} = {in_boxes(giver.before)}.")

  parts = List.filled_by(denominator, index => {
    Piece { amount: part, fate: if index < kept { :stays } else { :put_back } }
  })

  proof equal_parts_add_up(parts, part, kept, @box_size, denominator)
  prove worth(part, @box_size) * kept == with_extra
  prove worth(part, @box_size) * denominator == herd
  @bars.push(after)
  @bars.push(giver.bar(parts))
}

// The herd that's drawn as boxes.
fn original_herd(riddle: Riddle, cast: Cast) -> Text {
  borrowed = riddle.working.scale.borrowed
  herd = "{cast.name(owner)}'s original herd"
  if borrowed == 0 { herd } else { "{herd}, counting {wording.the_borrowed(borrowed, cast)}," }
}

// Explains how the final facts give the final herds.
fn finding_the_end(riddle: Riddle, cast: Cast) -> Step {
  Puzzle { herders, facts, .. } = riddle.puzzle
  ending = riddle.working.ending

  // If every herd is told, there's nothing to work out, even if a teacher lists the total too.
  var herds = List.filled_by(herders, herder => Amount { animals: ending.herd(herder) })
  var lines = List<Text>()
  if facts.count(fact => fact is :has(_, _)) != herders {
    herds = ending.bars
    lines = working_in_units(ending, cast)
  }

  Step {
    kind: :ending,
    heading: "Start from the end",
    recap: facts.map(fact => wording.fact_sentence(fact, herders, cast)).join(" "),
    lines,
    bars: List.filled_by(herders, hand => {
      Bar { hand, label: "{cast.name(hand)} at the end", pieces: [Piece { amount: herds[hand] }] }
    }),
    box_size: ending.box_size,
  }
}

// The sentences that call one final herd a unit, and work out the unit and then every herd.
fn working_in_units(ending: Ending, cast: Cast) -> List<Text> {
  var others = List<Text>(), herds = List<Text>()
  for hand, bar in ending.bars {
    if hand != ending.yardstick { others.push("{cast.name(hand)} has {in_units(bar)}") }
    herds.push("{cast.name(hand)} has {ending.herd(hand)}")
  }

  counted: Text = if ending.measure is :has(who, _) {
    "{cast.name(who)} has"
  } else {
    "Together they have"
  }

  var lines: List<Text> = [
    "Call {cast.name(ending.yardstick)}'s herd 1 unit. {wording.listed(others)}.",
    "{counted} {in_units(ending.measured)}, which is {ending.count}.",
  ]
  if ending.measured != (Amount { boxes: 1 }) {
    lines.push("So 1 unit is {sums.solved(ending.measured, ending.count)} = {ending.box_size}.")
  }

  lines.push("At the end, {wording.listed(herds)}.")
  lines
}

// Explains how the two pictures of the original herd give the size of a box.
fn measuring(riddle: Riddle, cast: Cast) -> Step {
  Working { scale, amounts, box_size, .. } = riddle.working
  drawn = Amount { boxes: scale.boxes }
  found = amounts[0][owner].plus(Amount { animals: scale.borrowed })
  spare = Amount { boxes: drawn.boxes - found.boxes }

  var lines: List<Text> = ["{cast.name(owner)}'s original herd is {in_boxes(amounts[0][owner])}."]
  if scale.borrowed > 0 {
    lines.push("With {wording.the_borrowed(scale.borrowed, cast)}, it's {in_boxes(found)}.")
  }

  lines.push(
    "We drew that as {in_boxes(drawn)}, so the other {in_boxes(spare)} must hold {found.animals}."
  )
  if spare.boxes > 1 {
    lines.push("One box holds {found.animals} ÷ {spare.boxes} = {box_size}.")
  }

  for herder, amount in amounts[0][..riddle.puzzle.herders] {
    if amount.boxes == 0 { continue }
    animals = if amount.animals > 0 { " + {amount.animals}" } else { "" }
    lines.push(
      "{cast.name(herder)} began with {amount.boxes} × {box_size}{animals} = {amount.value(box_size)}."
    )
  }

  bars: List<Bar> = [
    Bar { hand: owner, label: "as we drew it", pieces: [Piece { amount: drawn }] },
    Bar { hand: owner, label: "as we found it", pieces: [Piece { amount: found }] },
  ]
  Step { kind: :measuring, heading: "Measure a box", lines, bars, box_size }
}

// The whole key. `check` is a table of the story played forward, whose first row is its headings.
pub data Key { steps: List<Step>, answer: Text, check: List<List<Text>> }

pub fn explain(riddle: Riddle, cast: Cast) -> Key {
  spec events = riddle.puzzle.events

  // After the step that finds the end, each event is undone in turn, from the last to the first.
  claim result.steps.size == events.size + if riddle.working.scale.boxes > 1 { 2 } else { 1 }
  claim every at, event in events {
    step = result.steps[events.size - at]
    step.heading == "Undo event {at + 1}"
      and step.recap == wording.event_sentence(event, cast)
      and bars_undo(step.bars, step.box_size, riddle, at)
  }

  claim result.check == check_table.of(riddle, cast)

  var steps: List<Step> = [finding_the_end(riddle, cast)]
  for at in reverse 0..riddle.puzzle.events.size { steps.push(undoing(riddle, cast, at)) }
  if riddle.working.scale.boxes > 1 { steps.push(measuring(riddle, cast)) }

  herds = List.filled_by(riddle.puzzle.herders, herder => {
    "{cast.name(herder)} had {cast.count(riddle.start()[herder])}"
  })

  Key {
    steps,
    answer: "At the start, {wording.listed(herds)}.",
    check: check_table.of(riddle, cast),
  }
}
