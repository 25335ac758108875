// Reads a teacher's story file. It checks the file's rules, and knows nothing of herd sizes.
import unicode
import ./cast { initial }
import ./facts { Herders }
import ./refusal { Refusal, at_line }
import ./story { Basis, Count, Event, Fraction, Hand, Loan, Portion, Share, Transfer, max_hands }

pub const max_herders = 3
const max_events = 7
const largest_denominator = 12
const largest_gift = 72
const largest_loan = 2

// Each herder and each event has its `line` in the file, counting from 1.
pub data HerderLine { start: Size?, line: Int }
pub data EventLine { event: Event, line: Int }

// A final fact that the teacher asks for. It gets its number once the start is chosen.
pub type Tell = herd(Hand) | total

// A teacher's story. `names` has the herders' and then the visitors'. If there are no `tells`, the
// final facts are left to the seed.
pub data Script {
  names: List<Text>,
  herders: List<HerderLine>,
  event_lines: List<EventLine>,
  tells: List<Tell>,
} where 1 <= herders.size <= max_herders

pub fn Script.herder_count(self) -> Herders { @herders.size }

pub fn Script.events(self) -> List<Event> {
  // The claims about a teacher's riddle go by this list, so it has to be the file's own.
  claim result.size == @event_lines.size
  claim every at, line in @event_lines { result[at] == line.event }

  events_of(@event_lines)
}

fn events_of(lines: [EventLine]) -> List<Event> { lines.map(line => line.event) }

// What's made of a story file. One in which no line is meant as an event has `no_events`, whatever
// is wrong with its other lines.
pub type Reading = story(Script) | no_events | refused(Refusal)

pub fn read(text: Str) -> Reading {
  var reader = Reader {}, has_events = false, first_refusal: Refusal? = none
  var number = 0

  // A file may have millions of blank lines, so they're neither listed nor copied.
  for stored in text.trim_prefix("\u{feff}").split('\n') {
    number += 1
    if stored.trim().is_empty() { continue }
    line = as_seen(stored)
    kind = kind_of(line) else continue
    if kind == :event { has_events = true }
    if first_refusal is none {
      reader.read(kind, line.words().list(), number) catch InvalidLine { reason } {
        first_refusal = at_line(number, reason)
      }
    }

    if has_events and first_refusal is some(refusal) { return :refused(refusal) }
  }

  if has_events { reader.finish() } else { :no_events }
}

// What a line is meant as, even if it's invalid.
type Kind = herder | tell | event

// A blank line has no kind.
fn kind_of(line: Str) -> Kind? {
  match try line.words().first() {
    "herder" => :herder
    "tell" => :tell
    else => :event
  }
}

// A line as the teacher sees it. A no-break space is a space, and a letter with a separate accent
// is one letter, if that's one that a name may have.
fn as_seen(line: Str) -> Text {
  var seen = List<Char>()
  for char in line.chars {
    if seen.last() is some(last) and accented(last, char) is some(letter) {
      seen[seen.size - 1] = letter
    } else {
      seen.push(if char == '\u{a0}' { ' ' } else { char })
    }
  }

  Text.from_chars(seen)
}

fn accented(letter: Char, accent: Char) -> Char? {
  if unicode.category(accent) != :nonspacing_mark { return none }
  [joined] = unicode.nfc("{letter}{accent}").char_list() else return none
  if is_capital(joined) or is_small(joined) { joined } else { none }
}

// The line that's being read breaks a rule of the file.
data InvalidLine { reason: Text }

fn invalid(take reason: Text) -> InvalidLine { InvalidLine { reason } }

// A loan that's still open, and the line where it was borrowed.
data Debt { loan: Loan, line: Int }

// What the lines so far have said.
type Reader {
  names: List<Text> = [],
  herders: List<HerderLine> = [],
  event_lines: List<EventLine> = [],
  tells: List<Tell> = [],
  last_tell: Int? = none,  // Its line.
  debt: Debt? = none,
}

fn Reader.read(edit self, kind: Kind, words: [Str], line: Int) {
  match kind {
    :herder => @add_herder(words, line)
    :tell => @add_tell(words, line)
    :event => @add_event(words, line)
  }
}

// Checks the rules that only the end of the file can break.
fn Reader.finish(take self) -> Reading {
  if @debt is some(debt) {
    return :refused(at_line(debt.line, "this loan is never repaid"))
  }

  // No fact is listed twice, so one for each herder gives every final herd. Fewer leave one open.
  needed = @herders.size
  if @last_tell is some(line) and @tells.size < needed {
    reason = "the story can't be worked backward from so few final facts: "
      + "{needed} herders need at least {needed} tell lines"
    return :refused(at_line(line, reason))
  }

  :story(Script { names: @names, herders: @herders, event_lines: @event_lines, tells: @tells })
}

fn Reader.add_herder(edit self, words: [Str], line: Int) {
  start: Size? = match words {
    [_, _] => none
    // A start that's too large to count is over the level's limit, like any other that's large.
    [_, _, digits] =>
      digits.parse_size_clamped() else fail invalid("a start has to be a whole number")
    else => fail invalid(`a herder is written like "herder Omar" or "herder Omar 17"`)
  }

  name = words[1]
  if not @tells.is_empty() {
    fail invalid("the herders have to come before the final facts")
  }

  if not @event_lines.is_empty() { fail invalid("the herders have to come before the events") }
  if @herders.size == max_herders { fail invalid("a story has at most {max_herders} herders") }
  if @names.has(name) { fail invalid("{name} is already a herder") }
  _ = @person(name)
  @herders.push(HerderLine { start, line })
}

const herder_first: Str = `a story begins with a herder, as in "herder Omar"`

fn Reader.add_tell(edit self, words: [Str], line: Int) {
  [_, subject] = words else fail invalid(`a final fact is written like "tell Omar" or "tell total"`)
  if @herders.is_empty() { fail invalid(herder_first) }

  tell: Tell = if subject == "total" {
    if @herders.size == 1 { fail invalid("a total needs more than one herder") }
    :total
  } else {
    :herd(
      @find_herder(subject)
        else fail invalid("{subject} isn't a herder, and only a herder or the total can be told")
    )
  }

  if @tells.has(tell) { fail invalid("\"tell {subject}\" is already listed") }
  @tells.push(tell)
  @last_tell = line
}

fn Reader.add_event(edit self, words: [Str], line: Int) {
  if @herders.is_empty() { fail invalid(herder_first) }
  if not @tells.is_empty() {
    fail invalid("the events have to come before the final facts")
  }

  if @event_lines.size == max_events { fail invalid("a story has at most {max_events} events") }

  event = @event(words)
  if @debt is some(debt) and @event_lines.last()?.event is some(:borrow(_)) {
    borrower = debt.loan.borrower
    if not (event is :transfer(Transfer { from, portion: :share(_), .. }) and from == borrower) {
      fail invalid(
        "the loan on line {debt.line} has to be followed by a share of {@names[borrower]}'s herd"
      )
    }
  }

  match event {
    :borrow(loan) => @debt = Debt { loan, line }
    :repay(_) => @debt = none
    :transfer(_) => {}
  }

  @event_lines.push(EventLine { event, line })
}

const event_forms: Str = `an event is written like "Omar gives Zoë 7", "Zoë doubles Omar", `
  + `"Omar borrows 1", "Omar repays", "Lucy takes 1/3 of Omar's original" or `
  + `"Lucy takes 2/5 of Omar's remainder and 2 more"`

fn Reader.event(edit self, words: [Str]) -> Event {
  match words {
    [giver, "gives", receiver, digits] => {
      from = @herder(giver)
      transfer(from, @person(receiver), :gift(count(digits, "a gift", largest_gift)))
    }
    [giver, "doubles", receiver] => {
      (from, to) = (@herder(giver), @herder(receiver))
      transfer(from, to, :double(@borrowed_by(to)))
    }
    [taker, "takes", part, "of", owner, whole] => @share(taker, part, owner, whole, 0)
    [taker, "takes", part, "of", owner, whole, "and", digits, "more"] => {
      @share(taker, part, owner, whole, count(digits, "an extra", largest_gift))
    }
    [name, "borrows", digits] => {
      if @debt is some(debt) {
        fail invalid("the loan on line {debt.line} has to be repaid before any other")
      }

      :borrow(Loan { borrower: @herder(name), count: count(digits, "a loan", largest_loan) })
    }
    [name, "repays"] => :repay(@loan_of(@herder(name)) else fail invalid("{name} has no loan"))
    else => fail invalid(event_forms)
  }
}

fn Reader.share(edit self, taker: Str, part: Str, owner: Str, whole: Str, extra: Size) -> Event {
  to = @person(taker)
  from = @herder(
    owner.strip_suffix("'s")
      else fail invalid("{owner} has to end in 's, with a straight apostrophe")
  )
  basis: Basis = match whole {
    "original" => :original
    "remainder" => if story.is_untouched(events_of(@event_lines), from) {
      :original
    } else {
      :remaining
    }
    else => fail invalid("a share is of {owner} original or of {owner} remainder")
  }

  borrowed = @borrowed_by(from)
  transfer(from, to, :share(Share { fraction: fraction(part), basis, extra, borrowed }))
}

fn Reader.loan_of(self, herder: Hand) -> Loan? {
  debt = try @debt
  if debt.loan.borrower == herder { debt.loan } else { none }
}

fn Reader.borrowed_by(self, herder: Hand) -> Size { @loan_of(herder)?.count else 0 }

fn Reader.find_herder(self, name: Str) -> Hand? {
  try @names[..@herders.size].find_where(known => known == name)
}

fn Reader.herder(self, name: Str) -> Hand {
  check_name(name)
  @find_herder(name)
    else fail invalid("{name} isn't a herder, and a visitor only receives gifts and shares")
}

// Anyone who hasn't appeared yet joins the story.
fn Reader.person(edit self, name: Str) -> Hand {
  if @names.find_where(known => known == name) is some(hand) { return hand }

  check_name(name)
  if @names.size == max_hands { fail invalid("a story has at most {max_hands} people") }
  if @names.first_where(known => initial(known) == initial(name)) is some(known) {
    fail invalid("{known} and {name} share an initial")
  }

  @names.push(name)
  @names.size - 1
}

fn check_name(name: Str) {
  letters = name.char_list()
  is_name = 2 <= letters.size <= 10
    and is_capital(letters[0])
    and letters.all(letter => is_capital(letter) or is_small(letter))
  if not is_name {
    fail invalid("{name} isn't a name, which has 2 to 10 letters and begins with a capital")
  }
}

// The gaps are × and ÷.
fn is_capital(letter: Char) -> Bool { letter is 'A'..='Z' | 'À'..='Ö' | 'Ø'..='Þ' }
fn is_small(letter: Char) -> Bool { letter is 'a'..='z' | 'ß'..='ö' | 'ø'..='ÿ' }

fn transfer(from: Hand, to: Hand, portion: Portion) -> Event {
  if from == to { fail invalid("nobody gives to themselves") }
  :transfer(Transfer { from, to, portion })
}

fn count(digits: Str, what: Str, largest: Int) -> Int {
  if digits.parse_digits(10) is some(number) and 1 <= number <= largest { return number }
  fail invalid("{what} has to be a whole number from 1 to {largest}")
}

fn fraction(word: Str) -> Fraction {
  (top, bottom) = word.cut('/')
  (some(numerator), some(denominator)) = (top.parse_size_clamped(), bottom?.parse_size_clamped())
    else fail invalid("{word} isn't a fraction, such as 2/5")
  if denominator > largest_denominator {
    fail invalid("{word} has a denominator over {largest_denominator}")
  }

  if not (0 < numerator < denominator) { fail invalid("{word} isn't between 0 and 1") }
  if numerator.gcd(denominator) != 1 { fail invalid("{word} isn't in lowest terms") }
  Fraction { numerator, denominator }
}
