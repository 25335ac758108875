// Short ways to write events, and some old riddles whose answers are well known.
import ./backward { Puzzle }
import ./cast { Animal, Cast }
import ./facts { Fact }
import ./riddle { Riddle }
import ./script { Script }
import ./story { Basis, Count, Event, Fraction, Hand, Herds, Loan, Share, Transfer }

pub fn share(
  from: Hand,
  to: Hand,
  fraction: (Count, Count),
  basis: Basis,
  extra: Size = 0,
  borrowed: Size = 0,
) -> Event {
  portion = Share {
    fraction: Fraction { numerator: fraction.0, denominator: fraction.1 },
    basis,
    extra,
    borrowed,
  }

  :transfer(Transfer { from, to, portion: :share(portion) })
}

pub fn gift(from: Hand, to: Hand, count: Count) -> Event {
  :transfer(Transfer { from, to, portion: :gift(count) })
}

pub fn double(from: Hand, to: Hand, borrowed: Size = 0) -> Event {
  :transfer(Transfer { from, to, portion: :double(borrowed) })
}

pub fn borrow(borrower: Hand, count: Count) -> Event { :borrow(Loan { borrower, count }) }
pub fn repay(borrower: Hand, count: Count) -> Event { :repay(Loan { borrower, count }) }

// A riddle with a herder for each final fact.
pub fn riddle_of(events: List<Event>, told: List<Fact>, start: Herds) -> Riddle {
  Riddle.of(Puzzle { herders: told.size, events, facts: told }, start) else panic("it's a riddle")
}

// A story file that has a line for each part between bars.
pub fn parsed(lines: Str) -> Script {
  match script.read(lines.replace("|", "\n")) {
    :story(own) => own
    :refused(refusal) => fail refusal
    :no_events => panic("the file has events")
  }
}

// A herd of 17 is left to three heirs, and nothing is over.
pub fn seventeen_camels() -> List<Event> {
  [
    borrow(0, 1),
    share(0, 1, (1, 2), :original, borrowed: 1),
    share(0, 2, (1, 3), :original, borrowed: 1),
    share(0, 3, (1, 9), :original, borrowed: 1),
    repay(0, 1),
  ]
}

// Each of three gatekeepers takes half and one more, which leaves 1 of 22.
pub fn three_gates() -> List<Event> {
  [
    share(0, 1, (1, 2), :remaining, extra: 1),
    share(0, 2, (1, 2), :remaining, extra: 1),
    share(0, 3, (1, 2), :remaining, extra: 1),
  ]
}

// Three neighbors with 39, 21 and 12 each double the other two, and all end with 24.
pub fn three_neighbors() -> List<Event> {
  [double(0, 1), double(0, 2), double(1, 0), double(1, 2), double(2, 0), double(2, 1)]
}

pub fn people(animal: Animal = :camel) -> Cast {
  Cast { animal, names: ["Amira", "Bashir", "Chen", "Dalia", "Emeka", "Farid"] }
}

// Six people whose names have 2 to 10 letters, which are narrow, ordinary or as wide as can be.
pub fn people_named(sizes: [u8; 6], widths: [u8; 6]) -> Cast {
  initials = ["Æ", "W", "M", "Ö", "Q", "I"]
  letters = ["i", "n", "m", "W", "Æ"]
  names = List.filled_by(6, hand => {
    initials[hand] + letters[widths[hand] % 5].repeat(1 + sizes[hand] % 9)
  })

  Cast { animal: :camel, names }
}

pub fn widest_people() -> Cast { people_named([8; 6], [4; 6]) }

// Seven events with long sentences, among three herders who start with 59, 36 and 12.
fn longest_story() -> List<Event> {
  [
    gift(1, 0, 11),
    borrow(0, 2),
    share(0, 1, (5, 12), :remaining, extra: 10, borrowed: 2),
    share(0, 3, (1, 2), :remaining, extra: 4, borrowed: 2),
    share(0, 4, (5, 12), :remaining, extra: 1, borrowed: 2),
    share(2, 5, (11, 12), :original, extra: 1),
    repay(0, 2),
  ]
}

// Only a teacher can add the fourth fact.
pub fn longest_puzzle(has_spare_fact: Bool) -> Puzzle {
  var told: List<Fact> = [:has(1, 65), :has(2, 0), :together(69)]
  if has_spare_fact { told.push(:has(0, 4)) }
  Puzzle { herders: 3, events: longest_story(), facts: told }
}
