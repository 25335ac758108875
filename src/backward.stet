// Solves a puzzle as a pupil would, by undoing one event at a time. If shares.stet has a share
// drawn in boxes, they're carried back to the start and measured there.
part proofs/backward

import ./amount { Amount }
import ./facts { Ending, Fact, Herders }
import ./shares { Boxed, Scale, owner }
import ./story { Count, Event, Fraction, Hand, Herds, Share, Stage, Transfer, max_hands }

// More boxes than this would be too narrow to count on the page.
pub const max_boxes = 24

// All that a pupil is told.
pub data Puzzle { herders: Herders, events: List<Event>, facts: List<Fact> }

// How many people appear in the story, apart from the trader.
pub fn Puzzle.hands(self) -> Int {
  claim @herders <= result <= max_hands
  claim every event in @events {
    if event is :transfer(transfer) { transfer.to < result }
  }

  var hands: Int = @herders
  for event in @events {
    if event is :transfer(transfer) { hands = max(hands, transfer.to + 1) }
  }

  hands
}

// Whether `stages` agrees with the events and with the final facts.
pub spec fn fits(puzzle: Puzzle, stages: [Stage]) -> Bool {
  story.is_history(puzzle.events, stages)
    and facts.all_true(puzzle.facts, puzzle.herders, stages[puzzle.events.size].herds)
}

// What's known of each herd at one stage. Only the herders' amounts mean anything.
pub type Amounts = [Amount; max_hands]

// The whole of a solution. `amounts` has an entry for each stage, from the start to the end.
pub data Working { ending: Ending, scale: Scale, amounts: List<Amounts>, box_size: Int }

// Whether an amount is `count` animals, in a story that begins with `start`.
spec fn stands_for(bar: Amount, count: Int, scale: Scale, start: Herds) -> Bool {
  amount.stands_for(bar, count, scale.boxes, start[owner] + scale.borrowed)
}

// Whether `amounts` stands for the herders' herds at one stage.
spec fn describes(amounts: Amounts, stages: [Stage], at: Int, herders: Int, scale: Scale) -> Bool {
  0 <= at < stages.size and every hand in 0..max_hands {
    hand >= herders or stands_for(amounts[hand], stages[at].herds[hand], scale, stages[0].herds)
  }
}

// Returns what a share took, given what it left. With the extra animals put back, what it left is
// all the parts that weren't taken.
fn taken_by_parts(left: Amount, share: Share) -> Amount? {
  Fraction { numerator, denominator } = share.fraction
  extra = Amount { animals: share.extra }
  taken = try left.plus(extra).scaled(numerator, denominator - numerator)
  taken.plus(extra)
}

// Returns what a share of the herd that's drawn as boxes took.
fn taken_in_boxes(scale: Scale, share: Share) -> Amount? {
  Fraction { numerator, denominator } = share.fraction
  taken = try Amount { boxes: scale.boxes }.scaled(numerator, denominator)
  taken.plus(Amount { animals: share.extra })
}

// Returns what the transfer at `at` moved, given the amounts after it.
fn moved_by(puzzle: Puzzle, at: Size, transfer: Transfer, after: Amounts, scale: Scale) -> Amount? {
  herders = puzzle.herders
  if transfer.from >= herders { return none }
  match transfer.portion {
    :gift(count) => Amount { animals: count }
    :double(_) => if transfer.to < herders { after[transfer.to].scaled(1, 2) } else { none }
    :share(share) => match try shares.method(puzzle.events, at, herders, scale) {
      :by_parts => taken_by_parts(after[transfer.from], share)
      :in_boxes => taken_in_boxes(scale, share)
    }
  }
}

// Whether a share that isn't drawn in boxes is a fraction of the giver's herd as it stands. Only
// then can it be undone by counting the parts that it left.
pub spec fn has_method(puzzle: Puzzle, at: Int, scale: Scale) -> Bool {
  0 <= at < puzzle.events.size
    and if puzzle.events[at] is :transfer(transfer) and transfer.portion is :share(share) {
      is_untouched = story.leaves_alone(puzzle.events[..at], transfer.from)
      is_in_boxes = scale.boxes > 1
        and transfer.from == owner
        and transfer.to >= puzzle.herders
        and share.borrowed == scale.borrowed
      share.basis == :remaining or is_untouched or is_in_boxes
    }
}

pub spec fn has_methods(puzzle: Puzzle, scale: Scale) -> Bool {
  every at in 0..puzzle.events.size { has_method(puzzle, at, scale) }
}

// Returns the amounts before the event at `at`, given those after it.
fn undo(puzzle: Puzzle, at: Size, after: Amounts, scale: Scale) -> Amounts? {
  require at < puzzle.events.size
  claim if result is not none { has_method(puzzle, at, scale) }
  claim every stages: List<Stage> {
    if result is some(before)
        and fits(puzzle, stages)
        and describes(after, stages, at + 1, puzzle.herders, scale) {
      describes(before, stages, at, puzzle.herders, scale)
    }
  }

  var before = after
  match puzzle.events[at] {
    :borrow(loan) => before[loan.borrower].animals -= loan.count
    :repay(loan) => before[loan.borrower].animals += loan.count
    :transfer(transfer) => {
      moved = try moved_by(puzzle, at, transfer, after, scale)
      before[transfer.from] = after[transfer.from].plus(moved)
      before[transfer.to] = after[transfer.to].minus(moved)

      prove every stages: List<Stage> {
        if fits(puzzle, stages) and describes(after, stages, at + 1, puzzle.herders, scale) {
          describes(before, stages, at, puzzle.herders, scale)
        }
      } by {
        if fits(puzzle, stages) and describes(after, stages, at + 1, puzzle.herders, scale) {
          moved_is_true(puzzle, at, transfer, after, scale, moved, stages)
        }
      }
    }
  }

  if before[..puzzle.herders].all(bar => bar.can_be_drawn()) { before } else { none }
}

// Whether the working's amounts are the herders' herds at every one of these stages.
pub spec fn agrees(working: Working, stages: [Stage], herders: Herders) -> Bool {
  working.amounts.size == stages.size and every at in 0..stages.size {
    every hand in 0..herders {
      bar = working.amounts[at][hand]
      stages[at].herds[hand] == bar.boxes * working.box_size + bar.animals
    }
  }
}

// Whether the working agrees with every way that the story could have gone.
pub spec fn solves(working: Working, puzzle: Puzzle) -> Bool {
  every stages: List<Stage> {
    if fits(puzzle, stages) { agrees(working, stages, puzzle.herders) }
  }
}

// Undoes every event, and returns the amounts at each stage, from the start to the end.
pub fn carry_back(puzzle: Puzzle, ending: Ending, scale: Scale) -> List<Amounts>? {
  proved require facts.settles(ending, puzzle.facts, puzzle.herders)
  claim if result is some(amounts) {
    amounts.size == puzzle.events.size + 1 and has_methods(puzzle, scale)
  }

  claim every stages: List<Stage> {
    if result is some(amounts) and fits(puzzle, stages) {
      every at in 0..stages.size { describes(amounts[at], stages, at, puzzle.herders, scale) }
    }
  }

  var last = [Amount {}; max_hands]
  for hand in 0..puzzle.herders { last[hand] = Amount { animals: ending.herd(hand) } }

  var amounts = List.filled(puzzle.events.size + 1, last)
  for at in reverse 0..puzzle.events.size {
    invariant every stages: List<Stage> {
      if fits(puzzle, stages) {
        every done in at..stages.size {
          describes(amounts[done], stages, done, puzzle.herders, scale)
        }
      }
    }

    amounts[at] = try undo(puzzle, at, amounts[at + 1], scale)
  }

  amounts
}

fn solve_at_scale(puzzle: Puzzle, ending: Ending, scale: Scale) -> Working? {
  proved require facts.settles(ending, puzzle.facts, puzzle.herders)
  claim if result is some(working) {
    solves(working, puzzle) and has_methods(puzzle, working.scale)
  }

  amounts = try carry_back(puzzle, ending, scale)

  // The original herd is now known in two ways, and the boxes that only one has hold its animals.
  original = amounts[0][owner]
  spare_boxes = scale.boxes - original.boxes
  in_spare_boxes = original.animals + scale.borrowed
  if spare_boxes <= 0 or in_spare_boxes % spare_boxes != 0 { return none }

  working = Working { ending, scale, amounts, box_size: in_spare_boxes / spare_boxes }
  prove every stages: List<Stage> {
    if fits(puzzle, stages) { agrees(working, stages, puzzle.herders) }
  } by {
    // This lemma says why the answer is the only one.
    if fits(puzzle, stages) { measuring_is_true(working, stages, puzzle.herders) }
  }

  working
}

// Returns the working with the fewest boxes that has all the shares in boxes, or failing that, just
// the later ones. It's none if bars of whole boxes and whole animals don't lead to one answer.
pub fn solve(puzzle: Puzzle) -> Working? {
  claim if result is some(working) {
    solves(working, puzzle) and has_methods(puzzle, working.scale)
  }

  ending = try facts.deduce(puzzle.facts, puzzle.herders)
  borrowed = shares.borrowed_in_boxes(puzzle.events, puzzle.herders)
  later = shares.later(puzzle.events)
  for boxed in Boxed.all {
    for boxes in 1..=max_boxes {
      // Each later share has to be a whole number of boxes.
      if later.any(taking => boxes % taking.share.fraction.denominator != 0) { continue }
      scale = Scale { boxes, borrowed, boxed }
      if solve_at_scale(puzzle, ending, scale) is some(working) { return working }
    }
  }

  none
}
