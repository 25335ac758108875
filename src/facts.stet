// The facts that a riddle may reveal about its end, and how the final herds follow from them.
import ./amount { Amount }
import ./story { Count, Hand, Herds, max_hands }

// How many people start with a herd. They're the first hands.
pub type Herders = Int where 1 <= it <= max_hands

// `who` has `times` as many animals as `other`, and `more` besides.
pub data Comparison { who: Hand, other: Hand, times: Count = 1, more: Size = 0 }

pub type Fact =
  | has(who: Hand, count: Size)
  | compared(Comparison)
  | together(count: Size)  // All the herders' animals, without the visitors'.

pub spec fn is_true(fact: Fact, herders: Herders, herds: Herds) -> Bool {
  match fact {
    :has(who, count) => herds[who] == count
    :compared(it) => herds[it.who] == it.times * herds[it.other] + it.more
    :together(count) => herds[..herders].sum() == count
  }
}

pub spec fn all_true(facts: [Fact], herders: Herders, herds: Herds) -> Bool {
  every fact in facts { is_true(fact, herders, herds) }
}

// How to work out the final herds. The `yardstick`'s herd is drawn as one box, and each herder's
// as one of `bars`. Then `measure`, a fact that says that `measured` is `count` animals, gives the
// size of a box.
pub data Ending {
  yardstick: Hand,
  bars: List<Amount>,
  measure: Fact,
  measured: Amount,
  count: Int,
  box_size: Int,
}

pub fn Ending.herd(self, herder: Hand) -> Int { @bars[herder].value(@box_size) }

spec fn bar_is_true(bar: Amount, hand: Int, yardstick: Hand, herds: Herds) -> Bool {
  0 <= hand < max_hands and herds[hand] == bar.boxes * herds[yardstick] + bar.animals
}

spec fn bars_are_true(bars: [Amount], yardstick: Hand, herds: Herds) -> Bool {
  every hand, bar in bars { bar_is_true(bar, hand, yardstick, herds) }
}

proof fn bars_add_up(bars: [Amount], yardstick: Hand, herds: Herds, size: Int) {
  require bars_are_true(bars, yardstick, herds), 0 <= size <= bars.size <= max_hands
  claim herds[..size].sum()
    == bars[..size].sum(bar => bar.boxes) * herds[yardstick] + bars[..size].sum(bar => bar.animals)

  if size > 0 { bars_add_up(bars, yardstick, herds, size - 1) }
}

// Returns a herd in terms of the yardstick's, if a fact gives it.
fn bar_of(facts: [Fact], herders: Herders, hand: Hand, yardstick: Hand) -> Amount? {
  claim every herds: Herds {
    if result is some(bar) and all_true(facts, herders, herds) {
      bar_is_true(bar, hand, yardstick, herds)
    }
  }

  if hand == yardstick { return Amount { boxes: 1 } }
  for fact in facts {
    if fact is :compared(it) and it.who == hand and it.other == yardstick {
      return Amount { boxes: it.times, animals: it.more }
    }
  }

  for fact in facts {
    if fact is :has(who, count) and who == hand { return Amount { animals: count } }
  }

  none
}

// Returns the bars that a fact counts, laid end to end, and the count.
fn measurement(fact: Fact, bars: [Amount]) -> (Amount, Int)? {
  match fact {
    :has(who, count) => (try bars.get(who), count)
    :together(count) => {
      boxes = bars.sum(bar => bar.boxes)
      (Amount { boxes, animals: bars.sum(bar => bar.animals) }, count)
    }
    :compared(_) => none
  }
}

// Whether any herds that make the facts true are the ones that `ending` gives.
pub spec fn settles(ending: Ending, facts: [Fact], herders: Herders) -> Bool {
  ending.bars.size == herders and every herds: Herds {
    if all_true(facts, herders, herds) {
      every hand in 0..herders {
        herds[hand] == ending.bars[hand].boxes * ending.box_size + ending.bars[hand].animals
      }
    }
  }
}

fn deduce_by(facts: [Fact], herders: Herders, yardstick: Hand) -> Ending? {
  claim if result is some(ending) { settles(ending, facts, herders) }

  var bars = List<Amount>()
  for hand in 0..herders {
    invariant bars.size == hand
    invariant every herds: Herds {
      if all_true(facts, herders, herds) { bars_are_true(bars, yardstick, herds) }
    }

    bars.push(try bar_of(facts, herders, hand, yardstick))
  }

  for measure in facts {
    (measured, count) = measurement(measure, bars) else continue
    in_boxes = count - measured.animals
    if measured.boxes <= 0 or in_boxes % measured.boxes != 0 { continue }

    box_size = in_boxes / measured.boxes
    prove every herds: Herds {
      if all_true(facts, herders, herds) { herds[yardstick] == box_size }
    } by {
      if all_true(facts, herders, herds) { bars_add_up(bars, yardstick, herds, herders) }
    }

    return Ending { yardstick, bars, measure, measured, count, box_size }
  }

  none
}

// Returns none unless one bar diagram gives every herder's final herd.
pub fn deduce(facts: [Fact], herders: Herders) -> Ending? {
  claim if result is some(ending) { settles(ending, facts, herders) }

  for yardstick in 0..herders {
    if deduce_by(facts, herders, yardstick) is some(ending) { return ending }
  }

  none
}

pub fn Fact.holds(self, herders: Herders, herds: Herds) -> Bool {
  claim result == is_true(self, herders, herds)

  match self {
    :has(who, count) => herds[who] == count
    :compared(it) => herds[it.who] == it.times * herds[it.other] + it.more
    :together(count) => herds[..herders].sum() == count
  }
}
