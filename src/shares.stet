// Chooses how a share is undone, for the solver and for the key.
//
// A share of a herd as it stands is undone by counting the parts that it left. That covers a share
// of what remains, and one of an original herd that's still untouched. A later share is one of an
// original herd that has since changed, so what it left says nothing of its size. That herd is then
// drawn as equal boxes, and the share is some of them.
import ./facts { Herders }
import ./story { Count, Event, Hand, Share, Transfer }

pub type Method = by_parts | in_boxes

// The herder whose original herd may be drawn as boxes.
pub const owner: Hand = 0

// The owner's original herd, with `borrowed` more, is drawn as this many boxes. A puzzle that
// needs no boxes has just one.
pub data Scale { boxes: Count, borrowed: Size, boxed: Boxed }

// Which of the visitors' shares of that herd are undone in boxes. One that's taken while the herd
// is still untouched can be undone by counting parts instead, which may take fewer boxes.
pub type Boxed = all_shares | later_shares

// A share, with who gives and takes it, and its place among the events.
pub data Taking { at: Size, from: Hand, to: Hand, share: Share }

// The event at `at`, if it's a share.
fn taking_at(events: [Event], at: Size) -> Taking? {
  :transfer(Transfer { from, to, portion: :share(share) }) = events[at] else return none
  Taking { at, from, to, share }
}

fn Taking.is_later(self, events: [Event]) -> Bool {
  @share.basis == :original and not story.is_untouched(events[..@at], @from)
}

// Only a visitor's share of the owner's original herd is ever drawn in boxes.
fn Taking.can_be_boxed(self, herders: Herders) -> Bool {
  @share.basis == :original and @from == owner and @to >= herders
}

// How the share at `at` is undone. It's none for a later share that these boxes don't measure, and
// for an event that isn't a share.
pub fn method(events: [Event], at: Size, herders: Herders, scale: Scale) -> Method? {
  taking = try taking_at(events, at)
  fits_boxes =
    scale.boxes > 1 and taking.can_be_boxed(herders) and taking.share.borrowed == scale.borrowed
  if taking.is_later(events) {
    if fits_boxes { :in_boxes } else { none }
  } else {
    if fits_boxes and scale.boxed == :all_shares { :in_boxes } else { :by_parts }
  }
}

// The shares that can only be undone in boxes, in order.
pub fn later(events: [Event]) -> List<Taking> {
  var found = List<Taking>()
  for at in 0..events.size {
    if taking_at(events, at) is some(taking) and taking.is_later(events) { found.push(taking) }
  }

  found
}

// The loan that's drawn with the original herd. It's the last share's, since the first may be of an
// untouched herd, which needs no boxes.
pub fn borrowed_in_boxes(events: [Event], herders: Herders) -> Size {
  for at in reverse 0..events.size {
    if taking_at(events, at) is some(taking) and taking.can_be_boxed(herders) {
      return taking.share.borrowed
    }
  }

  0
}
