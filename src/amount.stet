// A bar in a diagram: some equal boxes, which each hold the same unknown number, and some animals.
pub data Amount { boxes: Int = 0, animals: Int = 0 }

// Whether an amount is `count` animals, if `boxes` boxes hold `whole` animals. It's multiplied out,
// so that it doesn't take for granted that one box holds a whole number.
pub spec fn stands_for(amount: Amount, count: Int, boxes: Int, whole: Int) -> Bool {
  boxes * (count - amount.animals) == amount.boxes * whole
}

pub fn Amount.plus(self, other: Amount) -> Amount {
  Amount { boxes: @boxes + other.boxes, animals: @animals + other.animals }
}

pub fn Amount.minus(self, other: Amount) -> Amount {
  Amount { boxes: @boxes - other.boxes, animals: @animals - other.animals }
}

// Cuts the amount into `parts` equal parts, and returns `taken` such parts. It's none if that would
// cut a box or an animal.
pub fn Amount.scaled(self, taken: Int, parts: Int) -> Amount? {
  require parts > 0
  claim if result is some(scaled) { is_scaled(self, taken, parts, scaled) }

  if @boxes % parts != 0 or @animals % parts != 0 { return none }
  Amount { boxes: @boxes / parts * taken, animals: @animals / parts * taken }
}

pub spec fn is_scaled(amount: Amount, taken: Int, parts: Int, scaled: Amount) -> Bool {
  scaled.boxes * parts == amount.boxes * taken and scaled.animals * parts == amount.animals * taken
}

// Scaling an amount scales the number that it stands for.
pub proof fn scaling_is_true(
  amount: Amount,
  count: Int,
  taken: Int,
  parts: Int,
  scaled: Amount,
  scaled_count: Int,
  boxes: Int,
  whole: Int,
) {
  require parts > 0, is_scaled(amount, taken, parts, scaled), scaled_count * parts == count * taken
  require stands_for(amount, count, boxes, whole)
  claim stands_for(scaled, scaled_count, boxes, whole)
}

pub fn Amount.can_be_drawn(self) -> Bool { @boxes >= 0 and @animals >= 0 }
pub fn Amount.value(self, box_size: Int) -> Int { @boxes * box_size + @animals }

expect Amount { boxes: 3, animals: 6 }.scaled(2, 3) == Amount { boxes: 2, animals: 4 }
expect Amount { boxes: 3, animals: 6 }.scaled(1, 2) is none
expect Amount { boxes: 2, animals: 7 }.scaled(1, 2) is none
