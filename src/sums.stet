// Writes the amounts and the sums of the key's working.
import ./amount { Amount }

// As in "7", "1 box" and "3 boxes + 7".
pub fn in_boxes(amount: Amount) -> Text { written(amount, "box", "boxes") }

// As in "1 unit" and "2 units + 9".
pub fn in_units(amount: Amount) -> Text { written(amount, "unit", "units") }

fn written(amount: Amount, one: Str, many: Str) -> Text {
  if amount.boxes == 0 { return "{amount.animals}" }
  boxes = amount.boxes.with_noun(one, many)
  if amount.animals == 0 { boxes } else { "{boxes} + {amount.animals}" }
}

// An amount as one term of a sum.
pub fn term(amount: Amount) -> Text {
  if amount.boxes != 0 and amount.animals != 0 { "({in_boxes(amount)})" } else { in_boxes(amount) }
}

// Leaves out a result that would only repeat the sum, as in "3 boxes + 7".
pub fn addition(left: Amount, right: Amount) -> Text {
  sum = in_boxes(left.plus(right))
  is_written_so = left.animals == 0 and right.boxes == 0 or left.boxes == 0 and right.animals == 0
  if is_written_so and left.plus(right).boxes > 0 {
    sum
  } else {
    "{term(left)} + {term(right)} = {sum}"
  }
}

pub fn subtraction(left: Amount, right: Amount) -> Text {
  "{term(left)} − {term(right)} = {in_boxes(left.minus(right))}"
}

// The sum that gives one box, if `amount` is `count` animals.
pub fn solved(amount: Amount, count: Int) -> Text {
  if amount.animals == 0 { return "{count} ÷ {amount.boxes}" }
  difference = "{count} − {amount.animals}"
  if amount.boxes == 1 { difference } else { "({difference}) ÷ {amount.boxes}" }
}
