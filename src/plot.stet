// Chains events into a story. It knows nothing of herd sizes, which the maker searches for later.
import random { Rng }
import ./facts { Herders }
import ./level { Level }
import ./shares { owner }
import ./story { Basis, Count, Event, Fraction, Hand, Loan, Portion, Share, Transfer, max_hands }

// One event, or a few that belong together.
pub type Scene =
  | gift
  | double
  | share                  // A fraction of what remains.
  | original_share         // A visitor takes a fraction of the owner's original herd.
  | loan                   // A herder borrows, gives a share and repays.
  | bequest(heirs: Count)  // The owner borrows one, gives several original shares and repays.

// The `opening` scenes come in order, and then the `rest` are shuffled.
pub data Outline { herders: Herders, opening: List<Scene> = [], rest: List<Scene> = [] }

pub fn outlines(level: Level) -> List<Outline> {
  match level {
    :easy => [
      Outline { herders: 1, rest: [:share, :share, :gift] },
      Outline { herders: 1, rest: [:share, :share, :share] },
      Outline { herders: 1, rest: [:share, :loan] },
      Outline { herders: 2, rest: [:share, :double, :gift] },
    ]
    :medium => [
      Outline { herders: 1, opening: [:bequest(3)] },
      Outline { herders: 1, opening: [:original_share, :original_share], rest: [:loan] },
      Outline { herders: 2, opening: [:gift, :original_share], rest: [:share, :share, :double] },
      Outline { herders: 2, rest: [:share, :double, :loan] },
      Outline { herders: 2, rest: [:share, :share, :double, :double, :gift] },
    ]
    :hard => [
      Outline { herders: 3, opening: [:bequest(2)], rest: [:share, :double, :double] },
      Outline { herders: 3, opening: [:share], rest: [:original_share, :double, :loan, :gift] },
      Outline { herders: 3, rest: [:share, :share, :double, :double, :loan] },
      Outline { herders: 2, opening: [:share], rest: [:original_share, :double, :double, :loan] },
    ]
  }
}

// The denominators for shares of the original herd, several of which have to fit in one herd.
const original_denominators: List<Count> = [2, 3, 4, 5, 6, 8, 9]

// A story that's being written. `hands` people have appeared so far, and `giver` gives next.
type Draft { level: Level, herders: Herders, hands: Int, giver: Hand, events: List<Event> }

// Returns the events of a new story that follows the outline.
pub fn chain(outline: Outline, level: Level, edit rng: Rng) -> List<Event> {
  var rest = outline.rest
  rng.shuffle(edit rest)

  herders = outline.herders
  var draft = Draft { level, herders, hands: herders, giver: owner, events: [] }
  for scene in outline.opening + rest { draft.add(scene, edit rng) }
  draft.events
}

fn Draft.add(edit self, scene: Scene, edit rng: Rng) {
  match scene {
    :gift => @give(@receiver(edit rng), :gift(rng.between(2, 9)))
    :double => @give(@neighbor(edit rng), :double(0))
    :share => {
      extra = rng.between(0, @level.largest_extra)
      @give(@receiver(edit rng), @share(@fraction(edit rng), extra: extra))
    }
    :original_share => {
      denominator = rng.choice(original_denominators) else panic("there are denominators")
      @give_original(denominator, extra: rng.between(0, @level.largest_extra))
    }
    :loan => {
      // A loan that's smaller than the denominator is needed: without it, the herd won't divide.
      fraction = @fraction(edit rng)
      loan = Loan { borrower: @giver, count: rng.between(1, min(2, fraction.denominator - 1)) }
      @events.push(:borrow(loan))
      @give(@receiver(edit rng), @share(fraction, borrowed: loan.count))
      @events.push(:repay(loan))
    }
    :bequest(heirs) => {
      loan = Loan { borrower: owner, count: 1 }
      @events.push(:borrow(loan))
      for denominator in rng.sample(original_denominators, heirs).sorted() {
        @give_original(denominator, borrowed: loan.count)
      }

      @events.push(:repay(loan))
    }
  }
}

// A herder who receives is the next to give, so that the animals pass from hand to hand.
fn Draft.give(edit self, to: Hand, portion: Portion) {
  @events.push(:transfer(Transfer { from: @giver, to, portion }))
  if to < @herders { @giver = to }
}

fn Draft.give_original(edit self, denominator: Count, extra: Size = 0, borrowed: Size = 0) {
  share = Share {
    fraction: Fraction { numerator: 1, denominator },
    basis: :original,
    extra,
    borrowed,
  }

  @events.push(:transfer(Transfer { from: owner, to: @visitor(), portion: :share(share) }))
}

// A share of the giver's herd as it stands, which is the original herd if nothing has touched it.
fn Draft.share(self, fraction: Fraction, extra: Size = 0, borrowed: Size = 0) -> Portion {
  basis: Basis = if story.is_untouched(@events, @giver) { :original } else { :remaining }
  :share(Share { fraction, basis, extra, borrowed })
}

fn Draft.fraction(self, edit rng: Rng) -> Fraction {
  denominator = rng.between(2, @level.largest_denominator)
  is_unit = @level == :easy or rng.chance(0.5)
  numerator = if is_unit { 1 } else { rng.between(1, denominator - 1) }
  common = numerator.gcd(denominator)
  Fraction { numerator: numerator / common, denominator: denominator / common }
}

fn Draft.receiver(edit self, edit rng: Rng) -> Hand {
  if @herders > 1 and rng.chance(0.8) { @neighbor(edit rng) } else { @visitor() }
}

// Another herder than the giver.
fn Draft.neighbor(self, edit rng: Rng) -> Hand {
  (@giver + rng.between(1, @herders - 1)) % @herders
}

// A new visitor, or the last one again if the cast is full.
fn Draft.visitor(edit self) -> Hand {
  if @hands < max_hands { @hands += 1 }
  @hands - 1
}
