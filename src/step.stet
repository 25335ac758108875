// One step of the key: a few sentences and a bar diagram.
import ./amount { Amount }
import ./story { Hand }
import ./sums { in_boxes, in_units }

// What undoing an event does with a piece of a herd.
pub type Fate = stays | put_back | taken_off

pub data Piece { amount: Amount, fate: Fate = :stays }
pub data Bar { hand: Hand, label: Text, pieces: List<Piece> }

pub fn Bar.total(self) -> Amount {
  var total = Amount {}
  for piece in @pieces {
    if piece.fate != :taken_off { total = total.plus(piece.amount) }
  }

  total
}

// A key finds the final herds, undoes each event, and then measures any boxes.
pub type Kind = ending | undoing | measuring

// `recap` quotes the story. A box's size sets its width, even while it isn't shown.
pub data Step {
  kind: Kind,
  heading: Text,
  recap: Text = "",
  lines: List<Text>,
  bars: List<Bar>,
  box_size: Int,
}

// Whether a box's size is shown. It's the unknown while the events are being undone.
pub fn Step.is_measured(self) -> Bool { @kind != :undoing }

// The ending's boxes are called units, since they aren't the size of the boxes that the original
// herd is drawn with.
pub fn Step.in_words(self, amount: Amount) -> Text {
  if @kind == :ending { in_units(amount) } else { in_boxes(amount) }
}
