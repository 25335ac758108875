// Explains a riddle's working as steps, each with a few sentences and a bar diagram.
import ./amount { Amount }
import ./backward { owner }
import ./cast { Cast }
import ./riddle { Riddle }
import ./story { Fraction, Hand, Share, Transfer }
import ./wording

// What undoing an event does with a piece of a herd.
pub type Fate = stays | put_back | taken_off

pub data Piece { amount: Amount, fate: Fate = :stays }
pub data Bar { hand: Hand, label: Text, pieces: List<Piece> }

// `recap` quotes the story. A box's size sets its width, and is only shown once it's been measured.
pub data Step {
  heading: Text,
  recap: Text = "",
  lines: List<Text>,
  bars: List<Bar>,
  box_size: Int,
  is_measured: Bool = false,
}

pub fn Bar.total(self) -> Amount {
  var total = Amount {}
  for piece in @pieces {
    if piece.fate != :taken_off { total = total.plus(piece.amount) }
  }

  total
}

// As in "7", "1 box" and "3 boxes + 7".
pub fn in_boxes(amount: Amount) -> Text { written(amount, "box", "boxes") }

fn written(amount: Amount, one: Str, many: Str) -> Text {
  if amount.boxes == 0 { return "{amount.animals}" }
  boxes = amount.boxes.with_noun(one, many)
  if amount.animals == 0 { boxes } else { "{boxes} + {amount.animals}" }
}

// An amount as one term of a sum.
fn term(amount: Amount) -> Text {
  if amount.boxes != 0 and amount.animals != 0 { "({in_boxes(amount)})" } else { in_boxes(amount) }
}

// Leaves out a result that would only repeat the sum, as in "3 boxes + 7".
fn addition(left: Amount, right: Amount) -> Text {
  sum = in_boxes(left.plus(right))
  is_written_so = left.animals == 0 and right.boxes == 0 or left.boxes == 0 and right.animals == 0
  if is_written_so and left.plus(right).boxes > 0 {
    sum
  } else {
    "{term(left)} + {term(right)} = {sum}"
  }
}

fn subtraction(left: Amount, right: Amount) -> Text {
  "{term(left)} − {term(right)} = {in_boxes(left.minus(right))}"
}

// One herder's herd on both sides of an event.
data Change { hand: Hand, name: Text, before: Amount, after: Amount }

fn change(riddle: Riddle, cast: Cast, at: Size, hand: Hand) -> Change {
  amounts = riddle.working.amounts
  Change { hand, name: cast.name(hand), before: amounts[at][hand], after: amounts[at + 1][hand] }
}

fn Change.lost(self) -> Amount { @before.minus(@after) }
fn Change.gained(self) -> Amount { @after.minus(@before) }

fn Change.bar(self, take pieces: List<Piece>) -> Bar {
  Bar { hand: @hand, label: "{@name} before", pieces }
}

fn Step.put_back(edit self, giver: Change) {
  @lines.push("{giver.name} had {addition(giver.after, giver.lost())}.")
  @bars.push(giver.bar([
    Piece { amount: giver.after },
    Piece { amount: giver.lost(), fate: :put_back },
  ]))
}

fn Step.take_off(edit self, receiver: Change) {
  gained = receiver.gained()
  @lines.push("{receiver.name} had {subtraction(receiver.after, gained)}.")
  @bars.push(receiver.bar([
    Piece { amount: receiver.before },
    Piece { amount: gained, fate: :taken_off },
  ]))
}

// Explains how the event at `at` is undone.
fn undoing(riddle: Riddle, cast: Cast, at: Size) -> Step {
  event = riddle.puzzle.events[at]
  var step = Step {
    heading: "Undo event {at + 1}",
    recap: wording.event_sentence(event, cast),
    lines: [],
    bars: [],
    box_size: riddle.working.box_size,
  }

  match event {
    :borrow(loan) => step.take_off(change(riddle, cast, at, loan.borrower))
    :repay(loan) => step.put_back(change(riddle, cast, at, loan.borrower))
    :transfer(transfer) => step.undo_transfer(transfer, riddle, cast, at)
  }

  step
}

fn Step.undo_transfer(edit self, transfer: Transfer, riddle: Riddle, cast: Cast, at: Size) {
  herders = riddle.puzzle.herders
  scale = riddle.working.scale
  giver = change(riddle, cast, at, transfer.from)
  receiver = change(riddle, cast, at, transfer.to)
  moved = in_boxes(giver.lost())
  match transfer.portion {
    :gift(_) => @put_back(giver)
    :double => {
      @lines.push(
        "The gift is half of {receiver.name}'s herd: {term(receiver.after)} ÷ 2 = {moved}."
      )
      @put_back(giver)
    }
    :share(share) if scale.measures(transfer, herders) => {
      taken = giver.lost().minus(Amount { animals: share.extra })
      @lines.push("Draw {original_herd(riddle, cast)} as {scale.boxes} equal boxes.")
      @lines.push(
        "{receiver.name} took {wording.fraction_words(share.fraction)}, which is {in_boxes(taken)}{if share.extra > 0 { ", and {share.extra} more" } else { "" }}."
      )
      @put_back(giver)
    }
    :share(share) => {
      @count_parts(share, giver)
      if transfer.to < herders {
        @lines.push("{receiver.name} took {subtraction(giver.before, giver.after)}.")
      }
    }
  }

  if transfer.to < herders { @take_off(receiver) }
}

// Finds the size of one part from the parts that a share left behind.
fn Step.count_parts(edit self, share: Share, giver: Change) {
  Fraction { numerator, denominator } = share.fraction
  kept = denominator - numerator
  extra = Amount { animals: share.extra }
  left = giver.after.plus(extra)
  part = left.scaled(1, kept) else panic("the solver has cut the same amount into these parts")

  var after = Bar {
    hand: giver.hand,
    label: "{giver.name} after",
    pieces: [Piece { amount: giver.after }],
  }

  if share.extra > 0 {
    @lines.push("Put back the extra {share.extra}: {addition(giver.after, extra)}.")
    after.label = "with the extra"
    after.pieces.push(Piece { amount: extra, fate: :put_back })
  }

  one_part = wording.fraction_words(Fraction { numerator: 1, denominator })
  kept_parts = wording.fraction_words(Fraction { numerator: kept, denominator })
  subject = if share.extra > 0 { "That" } else { "What {giver.name} kept" }
  @lines.push(
    if kept == 1 {
      "{subject} is {one_part} of the herd."
    } else {
      "{subject} is {kept_parts}, so {one_part} is {term(left)} ÷ {kept} = {in_boxes(part)}."
    }
  )
  @lines.push("{giver.name} had {denominator} × {term(part)} = {in_boxes(giver.before)}.")

  @bars.push(after)
  @bars.push(giver.bar(List.filled_by(denominator, index => {
    Piece { amount: part, fate: if index < kept { :stays } else { :put_back } }
  })))
}

// The herd that's drawn as boxes.
fn original_herd(riddle: Riddle, cast: Cast) -> Text {
  borrowed = riddle.working.scale.borrowed
  herd = "{cast.name(owner)}'s original herd"
  if borrowed == 0 { herd } else { "{herd}, counting {wording.the_borrowed(borrowed, cast)}," }
}

pub fn steps(riddle: Riddle, cast: Cast) -> List<Step> {
  var steps = List<Step>()
  for at in reverse 0..riddle.puzzle.events.size { steps.push(undoing(riddle, cast, at)) }
  steps
}
