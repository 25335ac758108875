fn any_story(level: Level, seed: u32) -> (Outline, List<Event>) {
  var rng = random.new(seed)
  outline = rng.choice(outlines(level)) else panic("a level has outlines")
  (outline, chain(outline, level, edit rng))
}

test "a harder level has more events" (level: Level, seed: u32) {
  (_, events) = any_story(level, seed)
  match level {
    :easy => expect 3 <= events.size <= 4
    :medium => expect events.size == 5
    :hard => expect events.size == 7
  }
}

test "only herders give, and only a herder's herd is doubled" (level: Level, seed: u32) {
  (outline, events) = any_story(level, seed)
  for event in events {
    :transfer(transfer) = event else continue
    expect transfer.from < outline.herders
    expect transfer.portion is not :double(_) or transfer.to < outline.herders
  }
}

test "fractions are in lowest terms, and nothing 'remains' of an untouched herd" (
  level: Level,
  seed: u32,
) {
  (_, events) = any_story(level, seed)
  for at, event in events {
    :transfer(Transfer { from, portion: :share(share), .. }) = event else continue
    expect share.fraction.numerator.gcd(share.fraction.denominator) == 1
    expect share.basis == :original or not story.is_untouched(events[..at], from)
  }
}

test "a loan is of one or two animals, and easy fractions are unit fractions" (
  level: Level,
  seed: u32,
) {
  (_, events) = any_story(level, seed)
  for event in events {
    if event is :borrow(loan) { expect loan.count <= 2 }
    :transfer(Transfer { portion: :share(share), .. }) = event else continue
    expect level != :easy or share.fraction.numerator == 1
  }
}
