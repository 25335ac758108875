// Finds the starting herds that fit a teacher's story, and makes a riddle of one of them.
import random
import ./backward { Puzzle }
import ./fact_choice
import ./facts { Fact }
import ./level { Level, smallest_herd }
import ./refusal { Refusal, at_line }
import ./riddle { Riddle }
import ./script { EventLine, Script, Tell, max_herders }
import ./shares
import ./story { Event, Hand, Herds, Stage }
import ./unworkable

pub fn make(script: Script, level: Level, seed: u32) -> Riddle {
  // The riddle has the teacher's herders and events, and any start that's given is the answer.
  claim if succeeds {
    result.puzzle.events == script.events()
      and result.puzzle.herders == script.herders.size
      and may_start(script, level, result.stages[0].herds)
  }

  // Even a start that's given can't make a herd too small, or too large for the level at any stage.
  claim if succeeds {
    (every hand in 0..script.herders.size { result.stages[0].herds[hand] >= 6 })
      and every stage in result.stages { is_within(stage, script.herders.size, level) }
  }

  // If the teacher lists final facts, the riddle has just those, in order, and they're true.
  claim if succeeds and not script.tells.is_empty() {
    are_as_listed(result.puzzle.facts, script.tells)
      and facts.all_true(
        result.puzzle.facts,
        result.puzzle.herders,
        result.stages[script.event_lines.size].herds,
      )
  }

  // A story is refused only if every start fails one of the two checks.
  claim every start: Herds {
    if fails
        and may_start(script, level, start)
        and first_unplayable(script, level, start) is none {
      not can_be_undone(script, start)
    }
  }

  playable = playable_starts(script, level)
  if playable.is_empty() { fail refuse_unplayable(script, level) }

  var starts = playable.filter(start => can_be_undone(script, start))
  if starts.is_empty() { fail refuse_unworkable(script, playable[0]) }

  // Every seed has the same order, so consecutive seeds give each start before any repeats.
  var order = random.new(0)
  order.shuffle(edit starts)
  start = starts[seed % starts.size]
  prove keeps_limits(script, level, start)

  events = script.events()
  told = final_facts(script, final_herds(events, start), level, seed)
  puzzle = Puzzle { herders: script.herder_count(), events, facts: told }
  Riddle.of(puzzle, start) else panic("the facts settle the same final herds")
}

spec fn is_about(fact: Fact, tell: Tell) -> Bool {
  match fact {
    :has(who, _) => tell == :herd(who)
    :together(_) => tell == :total
    :compared(_) => false
  }
}

spec fn are_as_listed(told: [Fact], tells: [Tell]) -> Bool {
  told.size == tells.size and every at, tell in tells { is_about(told[at], tell) }
}

// The facts that the teacher lists, or else those that the seed picks.
fn final_facts(script: Script, herds: Herds, level: Level, seed: u32) -> List<Fact> {
  claim script.tells.is_empty() or are_as_listed(result, script.tells)

  if script.tells.is_empty() {
    var rng = random.stream(seed, Int(level))
    return fact_choice.choose(herds, script.herder_count(), level, edit rng)
  }

  script.tells.map(tell => match tell {
    :herd(who) => Fact.has(who, herds[who])
    :total => Fact.together(herds[..script.herders.size].sum())
  })
}

// Whether someone may start with this herd: the one that's given, any within the level's limits for
// another herder, and none for a visitor.
spec fn may_have(script: Script, level: Level, hand: Hand, herd: Int) -> Bool {
  if hand >= script.herders.size { return herd == 0 }
  if script.herders[hand].start is some(given) {
    herd == given
  } else {
    6 <= herd <= level.largest_herd
  }
}

spec fn may_start(script: Script, level: Level, start: Herds) -> Bool {
  every hand in 0..story.max_hands { may_have(script, level, hand, start[hand]) }
}

spec fn is_playable(script: Script, level: Level, start: Herds) -> Bool {
  may_start(script, level, start) and first_unplayable(script, level, start) is none
}

fn final_herds(events: [Event], start: Herds) -> Herds {
  stages = story.play(events, start) else panic("the start is playable")
  stages[events.size].herds
}

// The key works back from the final herds, so it doesn't matter which facts give them.
fn plain_puzzle(script: Script, start: Herds) -> Puzzle {
  (herders, events) = (script.herder_count(), script.events())
  counts = fact_choice.plain_counts(final_herds(events, start), herders)
  Puzzle { herders, events, facts: counts }
}

fn can_be_undone(script: Script, start: Herds) -> Bool {
  Riddle.of(plain_puzzle(script, start), start) is not none
}

// Tries every start, and returns those with which the story can be played forward.
fn playable_starts(script: Script, level: Level) -> List<Herds> {
  claim every start in result {
    may_start(script, level, start) and keeps_limits(script, level, start)
  }

  claim every start: Herds {
    if is_playable(script, level, start) { result.has(start) }
  }

  // There's one loop for each herder that a story may have, so this stops compiling if
  // `max_herders` changes. A herder whom the story doesn't have gets the one choice of 0.
  by_herder: [List<Int>; max_herders] = [
    choices(script, level, 0),
    choices(script, level, 1),
    choices(script, level, 2),
  ]
  [firsts, seconds, thirds] = by_herder
  var playable = List<Herds>()
  for i, first in firsts {
    invariant every start: Herds {
      if is_playable(script, level, start) and firsts[..i].has(start[0]) { playable.has(start) }
    }

    for j, second in seconds {
      invariant every start: Herds {
        if is_playable(script, level, start) and start[0] == first and seconds[..j].has(start[1]) {
          playable.has(start)
        }
      }

      spec by_second = playable
      for k, third in thirds {
        invariant every start in by_second { playable.has(start) }
        invariant every herd in thirds[..k] {
          start = [first, second, herd, 0, 0, 0]
          if first_unplayable(script, level, start) is none { playable.has(start) }
        }

        start = [first, second, third, 0, 0, 0]
        if first_unplayable(script, level, start) is none { playable.push(start) }
      }
    }
  }

  playable
}

// The herds that someone may start with.
fn choices(script: Script, level: Level, hand: Hand) -> List<Int> {
  claim every herd: Int { result.has(herd) == may_have(script, level, hand, herd) }

  herder = script.herders.get(hand) else return [0]
  if herder.start is some(given) { return [given] }
  List.filled_by(level.largest_herd - smallest_herd + 1, above => smallest_herd + above)
}

type WhyUnplayable =
  | too_few(Hand)
  | too_many(Hand)
  | split
  | overdrawn(Hand)
  | nothing_moves
  | needless_loan

// A line that can't be played from some start, since it breaks a rule of the numbers.
data UnplayableLine { line: Int, why: WhyUnplayable }

spec fn is_within(stage: Stage, herders: Int, level: Level) -> Bool {
  every hand in 0..story.max_hands { hand >= herders or stage.herds[hand] <= level.largest_herd }
}

// Whether no herder starts with too few, or has too many at any stage.
spec fn keeps_limits(script: Script, level: Level, start: Herds) -> Bool {
  (every hand in 0..script.herders.size { start[hand] >= 6 }) and every stages: List<Stage> {
    if story.is_history(script.events(), stages) and stages[0].herds == start {
      every stage in stages { is_within(stage, script.herders.size, level) }
    }
  }
}

fn first_unplayable(script: Script, level: Level, start: Herds) -> UnplayableLine? {
  claim if result is none { keeps_limits(script, level, start) }

  for hand, herder in script.herders {
    invariant every done in 0..hand { smallest_herd <= start[done] <= level.largest_herd }

    if start[hand] < smallest_herd {
      return UnplayableLine { line: herder.line, why: :too_few(hand) }
    }

    if start[hand] > level.largest_herd {
      return UnplayableLine { line: herder.line, why: :too_many(hand) }
    }
  }

  spec events = script.events()
  var before = Stage { herds: start }
  for at, EventLine { event, line } in script.event_lines {
    invariant every stages: List<Stage> {
      if story.is_history(events, stages) and stages[0].herds == start {
        stages[at] == before
          and every done in 0..=at { is_within(stages[done], script.herders.size, level) }
      }
    }

    if event is :borrow(_) and divides_as_it_is(script.event_lines[at + 1].event, start, before) {
      return UnplayableLine { line, why: :needless_loan }
    }

    after = before.after(event, start) else return UnplayableLine { line, why: :split }
    if not after.is_possible() {
      return UnplayableLine { line, why: :overdrawn(event.actor()) }
    }

    if moves_nothing(event, before, after) { return UnplayableLine { line, why: :nothing_moves } }
    for hand in 0..script.herders.size {
      if after.herds[hand] > level.largest_herd {
        return UnplayableLine { line, why: :too_many(hand) }
      }
    }

    prove every stages: List<Stage> {
      if story.is_history(events, stages) and stages[0].herds == start { stages[at + 1] == after }
    } by {
      if story.is_history(events, stages) and stages[0].herds == start {
        story.one_stage_follows(start, before, event, stages[at + 1], after)
      }
    }

    before = after
  }

  none
}

// Whether the share that follows a loan would come out whole without it.
fn divides_as_it_is(next: Event, start: Herds, before_loan: Stage) -> Bool {
  :transfer(story.Transfer { from, portion: :share(share), .. }) =
    next else panic("a share follows a loan")
  whole = match share.basis {
    :original => start[from]
    :remaining => before_loan.herds[from]
  }

  whole % share.fraction.denominator == 0
}

// A share's extra animals don't count, since it's the fraction that has to move some.
fn moves_nothing(event: Event, before: Stage, after: Stage) -> Bool {
  :transfer(transfer) = event else return false
  extra = if transfer.portion is :share(share) { share.extra } else { 0 }
  before.herds[transfer.from] - after.herds[transfer.from] <= extra
}

// Says why no start is playable. If they're all given, one line is to blame.
fn refuse_unplayable(script: Script, level: Level) -> Refusal {
  var start = [0; story.max_hands]
  for hand, herder in script.herders {
    start[hand] = herder.start
      else return Refusal { message: "no starting herds fit this story at level {level.name}" }
  }

  blamed = first_unplayable(script, level, start) else panic("the start isn't playable")
  at_line(blamed.line, match blamed.why {
    :too_few(hand) => "{script.names[hand]} has to start with at least {smallest_herd} animals"
    :too_many(hand) => "{script.names[hand]} would have more than {level.largest_herd} animals, "
      + "which is the limit at level {level.name}"
    :split => "the fraction doesn't come out whole"
    :overdrawn(hand) => "{script.names[hand]} doesn't have enough animals"
    :nothing_moves => "the herd is empty, so no animal would move"
    :needless_loan => "the loan isn't needed, since the next share comes out whole without it"
  })
}

// Says why the key can't undo the story from one of its playable starts.
fn refuse_unworkable(script: Script, start: Herds) -> Refusal {
  owner = script.names[shares.owner]
  late_share = "is a share of an original herd that has changed, and the key can only undo that"
  with_herd = "with a herd of {start[shares.owner]} for {owner}"
  why: Text = match unworkable.why(plain_puzzle(script, start), start[shares.owner]) {
    :not_the_owners(at) => "event {at + 1} {late_share} for the first herder, {owner}"
    :taken_by_herder(at) => "event {at + 1} {late_share} if a visitor takes it"
    :other_loan(at) =>
      "event {at + 1} {late_share} if all such shares count a loan of one size, or none"
    :many_starts =>
      "other starting herds would end the same way, so no final facts can tell them apart"
    :too_many_boxes(boxes) => {
      "{with_herd}, the key would need {boxes} equal boxes, and it draws at most {backward.max_boxes}"
    }
    :no_whole_bars => {
      "{with_herd}, the key would have to cut a box or an animal, or take more boxes or more "
        + "loose animals off a bar than it shows"
    }
  }

  Refusal { message: "the story can't be worked backward: {why}" }
}
