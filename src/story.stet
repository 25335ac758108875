// What can happen to the herds, and what it means to play a story forward.

pub const max_hands = 6

// A person in the story. The herders come first, and the rest are visitors, who arrive with none.
pub type Hand = Int where 0 <= it < max_hands
pub type Herds = [Int; max_hands]
pub type Count = Int where it > 0

pub data Fraction { numerator: Count, denominator: Count } where numerator < denominator

// What a fraction is a fraction of.
pub type Basis = original | remaining

// A fraction of the giver's herd, and then `extra` more. The giver has `borrowed` animals on loan
// at that moment, and they count as part of the herd, on either basis.
pub data Share { fraction: Fraction, basis: Basis, extra: Size = 0, borrowed: Size = 0 }

// How many animals change hands. To double is to give as many as the receiver already has, counting
// the `borrowed` animals that the receiver has on loan.
pub type Portion = gift(Count) | double(borrowed: Size) | share(Share)

pub data Transfer { from: Hand, to: Hand, portion: Portion } where from != to
pub data Loan { borrower: Hand, count: Count }
pub type Event = transfer(Transfer) | borrow(Loan) | repay(Loan)

// Who gives, borrows or repays.
pub fn Event.actor(self) -> Hand {
  match self {
    :transfer(transfer) => transfer.from
    :borrow(loan) | :repay(loan) => loan.borrower
  }
}

// How things stand between two events. A herd includes the animals that its keeper owes.
pub data Stage { herds: Herds, owed: Herds = [0; max_hands] }

// Whether a transfer moves exactly `moved` animals. Nothing is rounded, so if a fraction would
// split an animal, no number will do.
pub spec fn moves(transfer: Transfer, start: Herds, before: Stage, moved: Int) -> Bool {
  match transfer.portion {
    :gift(count) => moved == count
    :double(borrowed) => borrowed == before.owed[transfer.to] and moved == before.herds[transfer.to]
    :share(share) => {
      whole = match share.basis {
        :original => start[transfer.from] + share.borrowed
        :remaining => before.herds[transfer.from]
      }

      share.borrowed == before.owed[transfer.from]
        and (moved - share.extra) * share.fraction.denominator == whole * share.fraction.numerator
    }
  }
}

// How many borrowed animals are in the herd that a share is of, or that a doubling matches.
pub spec fn loan_counted(transfer: Transfer, before: Stage) -> Int {
  match transfer.portion {
    :gift(_) => 0
    :double(_) => before.owed[transfer.to]
    :share(_) => before.owed[transfer.from]
  }
}

// Whether the borrower's herd and debt both change by `change`, and nothing else does.
pub spec fn lends(before: Stage, borrower: Hand, change: Int, after: Stage) -> Bool {
  every hand in 0..max_hands {
    lent = if hand == borrower { change } else { 0 }
    after.herds[hand] == before.herds[hand] + lent and after.owed[hand] == before.owed[hand] + lent
  }
}

// The meaning of an event: whether it leads from one stage to the next.
pub spec fn follows(start: Herds, before: Stage, event: Event, after: Stage) -> Bool {
  match event {
    :borrow(loan) => lends(before, loan.borrower, loan.count, after)
    :repay(loan) => lends(before, loan.borrower, -loan.count, after)
    :transfer(transfer) => {
      moved = before.herds[transfer.from] - after.herds[transfer.from]
      moves(transfer, start, before, moved)
        and after.herds[transfer.to] == before.herds[transfer.to] + moved
        and after.owed == before.owed
        and every hand in 0..max_hands {
          hand == transfer.from or hand == transfer.to or after.herds[hand] == before.herds[hand]
        }
    }
  }
}

// An event can only lead to one stage.
pub proof fn one_stage_follows(
  start: Herds,
  before: Stage,
  event: Event,
  one: Stage,
  other: Stage,
) {
  require follows(start, before, event, one), follows(start, before, event, other)
  claim one == other
}

// Whether `stages` is one way that the events could go, from before the first to after the last.
pub spec fn is_history(events: [Event], stages: [Stage]) -> Bool {
  stages.size == events.size + 1
    and (every hand in 0..max_hands { stages[0].owed[hand] == 0 })
    and every at in 0..events.size {
      follows(stages[0].herds, stages[at], events[at], stages[at + 1])
    }
}

// Returns how many animals a transfer moves, or none if that isn't a whole number.
fn Transfer.count(self, start: Herds, before: Stage) -> Int? {
  claim if result is some(moved) { moves(self, start, before, moved) }

  match @portion {
    :gift(count) => count
    :double(borrowed) => if borrowed == before.owed[@to] { before.herds[@to] } else { none }
    :share(share) => {
      if share.borrowed != before.owed[@from] { return none }
      whole = match share.basis {
        :original => start[@from] + share.borrowed
        :remaining => before.herds[@from]
      }

      if whole % share.fraction.denominator != 0 { return none }
      whole / share.fraction.denominator * share.fraction.numerator + share.extra
    }
  }
}

pub fn Stage.after(self, event: Event, start: Herds) -> Stage? {
  claim if result is some(next) { follows(start, self, event, next) }

  var next = self
  match event {
    :transfer(transfer) => {
      moved = try transfer.count(start, self)
      next.herds[transfer.from] -= moved
      next.herds[transfer.to] += moved
    }
    :borrow(loan) => {
      next.herds[loan.borrower] += loan.count
      next.owed[loan.borrower] += loan.count
    }
    :repay(loan) => {
      next.herds[loan.borrower] -= loan.count
      next.owed[loan.borrower] -= loan.count
    }
  }

  next
}

pub fn Stage.is_possible(self) -> Bool {
  @herds.all(herd => herd >= 0) and @owed.all(debt => debt >= 0)
}

// Returns every stage of the story, starting with `start`. It's none if an animal would be split,
// if someone would give more than they have, or if a loan is still open at the end.
pub fn play(events: [Event], start: Herds) -> List<Stage>? {
  claim if result is some(stages) {
    is_history(events, stages)
      and stages[0].herds == start
      and (every stage in stages { stage.is_possible() })
      and every debt in stages[events.size].owed { debt == 0 }
  }

  var stages: List<Stage> = [Stage { herds: start }]
  if not stages[0].is_possible() { return none }
  for at, event in events {
    next = try stages[at].after(event, start)
    if not next.is_possible() { return none }
    stages.push(next)
  }

  if stages[events.size].owed.any(debt => debt != 0) { return none }
  stages
}

// At every stage, the animals in all hands, less those on loan, are the ones that the story began
// with.
pub proof fn none_created_or_lost(events: [Event], stages: [Stage], at: Int) {
  require is_history(events, stages), 0 <= at < stages.size
  claim stages[at].herds.sum() - stages[at].owed.sum() == stages[0].herds.sum()

  if at > 0 { none_created_or_lost(events, stages, at - 1) }
}

// Whether only herders give, borrow and repay, and all that they give goes to the first `hands`.
pub spec fn stays_among(events: [Event], herders: Int, hands: Int) -> Bool {
  herders <= hands and every event in events {
    is_by_herder(event, herders) and if event is :transfer(transfer) { transfer.to < hands }
  }
}

pub spec fn is_by_herder(event: Event, herders: Int) -> Bool {
  match event {
    :transfer(transfer) => transfer.from < herders
    :borrow(loan) | :repay(loan) => loan.borrower < herders
  }
}

// Someone who isn't in the story never gets an animal.
pub proof fn outsiders_get_none(
  events: [Event],
  stages: [Stage],
  at: Int,
  herders: Int,
  hands: Int,
) {
  require is_history(events, stages), 0 <= at < stages.size, stays_among(events, herders, hands)
  claim every hand in 0..max_hands {
    hand < hands or stages[at].herds[hand] == stages[0].herds[hand]
  }

  if at > 0 { outsiders_get_none(events, stages, at - 1, herders, hands) }
}

// Whether no animal passes to or from this hand, apart from loans. What remains of such a herd is
// still the original herd.
pub fn is_untouched(events: [Event], hand: Hand) -> Bool {
  claim result == leaves_alone(events, hand)

  events.all(event => not event.touches(hand))
}

fn Event.touches(self, hand: Hand) -> Bool {
  self is :transfer(transfer) and (transfer.from == hand or transfer.to == hand)
}

pub spec fn leaves_alone(events: [Event], hand: Hand) -> Bool {
  every event in events { not event.touches(hand) }
}

pub proof fn untouched_is_original(events: [Event], stages: [Stage], at: Int, hand: Hand) {
  require is_history(events, stages), 0 <= at < stages.size, leaves_alone(events[..at], hand)
  claim stages[at].herds[hand] == stages[0].herds[hand] + stages[at].owed[hand]

  if at > 0 { untouched_is_original(events, stages, at - 1, hand) }
}
