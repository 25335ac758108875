// Puts a puzzle into words. It sees only the puzzle, so it can't give the answer away.
import ./backward { Puzzle }
import ./cast { Cast }
import ./facts { Fact, Herders }
import ./story { Basis, Event, Fraction, Herds, Stage, Transfer }

// A puzzle as a pupil reads it.
pub data Telling {
  title: Text,
  opening: Text,
  events: List<Text>,
  facts: List<Text>,
  question: Text,
}

pub const glossary: Str = "An \"original herd\" is that person's herd at the very start. "
  + "\"What remains\" is all that's in the herd at that moment."

const part_words: List<Text> = [
  "half", "third", "quarter", "fifth", "sixth", "seventh", "eighth", "ninth", "tenth",
  "eleventh", "twelfth",
]

const number_words: List<Text> = [
  "one", "two", "three", "four", "five", "six", "seven", "eight", "nine", "ten", "eleven",
]

pub fn tell(puzzle: Puzzle, cast: Cast) -> Telling {
  // The pupil is told every event, in order, and every fact that the one answer rests on.
  claim result.events.size == puzzle.events.size and result.facts.size == puzzle.facts.size
  claim every at, event in puzzle.events { result.events[at] == event_sentence(event, cast) }
  claim every at, fact in puzzle.facts {
    result.facts[at] == fact_sentence(fact, puzzle.herders, cast)
  }

  animals = cast.animal.plural
  Telling {
    title: title(puzzle, cast),
    opening: opening(puzzle, cast),
    events: puzzle.events.map(event => event_sentence(event, cast)),
    facts: puzzle.facts.map(fact => fact_sentence(fact, puzzle.herders, cast)),
    question: if puzzle.herders == 1 {
      "How many {animals} were in {cast.name(0)}'s original herd?"
    } else {
      "How many {animals} did {herder_names(puzzle.herders, cast)} each have at the start?"
    },
  }
}

pub fn Telling.plain_text(self) -> Text {
  var text = "{@title}\n\n{@opening}\n\n"
  for at, sentence in @events { text.add("{at + 1}. {sentence}\n") }
  text.add("\nAt the end:\n")
  for sentence in @facts { text.add("- {sentence}\n") }
  text + "\n{@question}\n\n{glossary}\n"
}

fn title(puzzle: Puzzle, cast: Cast) -> Text {
  animals = capitalized(cast.animal.plural)
  for event in puzzle.events {
    :borrow(loan) = event else continue
    borrowed = if loan.count == 1 { capitalized(cast.animal.name) } else { animals }
    return "{cast.name(loan.borrower)} and the Borrowed {borrowed}"
  }

  if puzzle.herders == 1 { "{cast.name(0)}'s {animals}" } else { "The Neighbors' {animals}" }
}

fn opening(puzzle: Puzzle, cast: Cast) -> Text {
  animals = cast.animal.plural
  herders = herder_names(puzzle.herders, cast)
  keep = if puzzle.herders == 1 { "keeps" } else { "are neighbors, and each keeps" }
  sentence = "{herders} {keep} a herd of {animals}."

  visitors = cast.names[puzzle.herders..puzzle.hands()]
  if visitors.is_empty() { return sentence }
  come = if visitors.size == 1 { "comes" } else { "come" }
  "{sentence} {listed(visitors)} {come} to visit, bringing no {animals}."
}

pub fn event_sentence(event: Event, cast: Cast) -> Text {
  // A fraction is followed at once by whose herd it's of, and whether that's the original one.
  claim if event is :transfer(transfer) and transfer.portion is :share(share) {
    (from, to) = (cast.name(transfer.from), cast.name(transfer.to))
    fraction = fraction_words(share.fraction)
    if share.basis == :original {
      result.starts_with("{to} takes {fraction} of {from}'s original herd")
    } else {
      result.starts_with("{to} takes {fraction} of what remains in {from}'s herd")
    }
  }

  // Wherever borrowed animals count toward what's moved, the pupil is told so, and how many.
  claim every start: Herds, before: Stage, after: Stage {
    if event is :transfer(transfer) and story.follows(start, before, event, after) {
      loan = story.loan_counted(transfer, before)
      loan <= 0 or result.contains(", counting {the_borrowed(loan, cast)}")
    }
  }

  match event {
    :transfer(transfer) => transfer_sentence(transfer, cast)
    :borrow(loan) => {
      borrower = cast.name(loan.borrower)
      "To make the next division work, {borrower} borrows {cast.count(loan.count)} from a trader."
    }
    :repay(loan) =>
      "{cast.name(loan.borrower)} returns {the_borrowed(loan.count, cast)} to the trader."
  }
}

fn transfer_sentence(transfer: Transfer, cast: Cast) -> Text {
  (from, to) = (cast.name(transfer.from), cast.name(transfer.to))
  match transfer.portion {
    :gift(count) => "{from} gives {to} {cast.count(count)}."
    :double(borrowed) => {
      (animals, loan) = (cast.animal.plural, counting(borrowed, cast))
      "{from} gives {to} as many {animals} as {to} already has{loan}, doubling {to}'s herd."
    }
    :share(share) => {
      loan = counting(share.borrowed, cast)
      extra = if share.extra > 0 { ", and then {share.extra} more from {from}" } else { "" }
      "{to} takes {fraction_words(share.fraction)} of {whole(share.basis, from)}{loan}{extra}."
    }
  }
}

fn counting(borrowed: Size, cast: Cast) -> Text {
  if borrowed > 0 { ", counting {the_borrowed(borrowed, cast)}" } else { "" }
}

fn whole(basis: Basis, herder: Str) -> Text {
  match basis {
    :original => "{herder}'s original herd"
    :remaining => "what remains in {herder}'s herd"
  }
}

pub fn fact_sentence(fact: Fact, herders: Herders, cast: Cast) -> Text {
  animals = cast.animal.plural
  match fact {
    :has(who, 0) => "{cast.name(who)} has no {animals} left."
    :has(who, count) => "{cast.name(who)} has {cast.count(count)}."
    :together(count) => "Together, {herder_names(herders, cast)} have {cast.count(count)}."
    :compared(it) => {
      (who, other) = (cast.name(it.who), cast.name(it.other))
      times = match it.times {
        1 => "just"
        2 => "twice"
        else => "{number_word(it.times)} times"
      }

      if it.more == 0 { return "{who} has {times} as many {animals} as {other}." }
      more = "{who} has {cast.count(it.more)} more than"
      if it.times == 1 { "{more} {other}." } else { "{more} {times} as many as {other}." }
    }
  }
}

pub fn the_borrowed(count: Int, cast: Cast) -> Text {
  if count == 1 {
    "the borrowed {cast.animal.name}"
  } else {
    "the {count} borrowed {cast.animal.plural}"
  }
}

// As in "one half" and "two thirds".
pub fn fraction_words(fraction: Fraction) -> Text {
  part = part_words.get(fraction.denominator - 2)
    else return "{fraction.numerator}/{fraction.denominator}"
  "{number_word(fraction.numerator)} {part}{if fraction.numerator > 1 { "s" } else { "" }}"
}

fn number_word(number: Int) -> Text { number_words.get(number - 1) else "{number}" }

fn herder_names(herders: Herders, cast: Cast) -> Text { listed(cast.names[..herders]) }

// As in "Amira, Bashir and Chen".
pub fn listed(items: [Text]) -> Text {
  require items.size > 0

  last = items[items.size - 1]
  if items.size == 1 { last } else { "{items[..items.size - 1].join(", ")} and {last}" }
}

fn capitalized(word: Str) -> Text { word[..1].upper_ascii() + word[1..] }
