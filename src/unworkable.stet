// Finds out why a puzzle can't be worked backward, so that a teacher can be told.
import ./backward { Puzzle }
import ./facts
import ./shares { Boxed, Scale, Taking, owner }
import ./story { Count }

// What keeps the key from undoing a story that can be played forward. `at` is a later share, which
// is one of an original herd that has since changed.
pub type WhyUnworkable =
  | not_the_owners(at: Size)
  | taken_by_herder(at: Size)
  | other_loan(at: Size)
  | many_starts
  | too_many_boxes(Count)
  | no_whole_bars

// Says why `backward.solve` finds nothing, for a puzzle in which the owner starts with `herd`.
pub fn why(puzzle: Puzzle, herd: Int) -> WhyUnworkable {
  borrowed = shares.borrowed_in_boxes(puzzle.events, puzzle.herders)
  for Taking { at, from, to, share } in shares.later(puzzle.events) {
    if from != owner { return :not_the_owners(at) }
    if to < puzzle.herders { return :taken_by_herder(at) }
    if share.borrowed != borrowed { return :other_loan(at) }
  }

  // This tries every way to draw the herd as whole boxes, however many that takes.
  ending = facts.deduce(puzzle.facts, puzzle.herders) else panic("the facts settle the final herds")
  whole = herd + borrowed
  for boxes in 2..=whole {
    if whole % boxes != 0 { continue }
    for boxed in Boxed.all {
      amounts = backward.carry_back(puzzle, ending, Scale { boxes, borrowed, boxed }) else continue
      return if amounts[0][owner].boxes == boxes { :many_starts } else { :too_many_boxes(boxes) }
    }
  }

  :no_whole_bars
}
