// Story files, each with its whole page and its whole key.
import server/scenarios { run_command }
import ../main { with_tool, write_story }
import ../wording { glossary }

test "a teacher's story and its key" with scenarios {
  with_tool(() => {
    write_story("""
      herder Bashir 18
      Yara takes 1/3 of Bashir's original and 1 more
      Bashir borrows 1
      Nadia takes 1/4 of Bashir's remainder
      Bashir repays

      """)
    result =
      run_command("--story story.txt --level easy --seed 1 --animal goat --text --key /dev/stdout")
    expect result.exit_code == 0 and result.stdout == """
      Bashir and the Borrowed Goat

      Bashir keeps a herd of goats. Yara and Nadia come to visit, bringing no goats.

      1. Yara takes one third of Bashir's original herd, and then 1 more from Bashir.
      2. To make the next division work, Bashir borrows 1 goat from a trader.
      3. Nadia takes one quarter of what remains in Bashir's herd, counting the borrowed goat.
      4. Bashir returns the borrowed goat to the trader.

      At the end:
      - Bashir has 8 goats.

      How many goats were in Bashir's original herd?

      {glossary}

      Sharing Out the Herd: own story, level easy, seed 1
      At the start, Bashir had 18 goats.

      Start from the end: Bashir has 8 goats.

      Undo event 4: Bashir returns the borrowed goat to the trader.
        Bashir had 8 + 1 = 9.

      Undo event 3: Nadia takes one quarter of what remains in Bashir's herd, counting the borrowed goat.
        What Bashir kept is three quarters, so one quarter is 9 ÷ 3 = 3.
        Bashir had 4 × 3 = 12.

      Undo event 2: To make the next division work, Bashir borrows 1 goat from a trader.
        Bashir had 12 − 1 = 11.

      Undo event 1: Yara takes one third of Bashir's original herd, and then 1 more from Bashir.
        Put back the extra 1: 11 + 1 = 12.
        That is two thirds, so one third is 12 ÷ 2 = 6.
        Bashir had 3 × 6 = 18.

      Check by playing the story forward
        After      Bashir  Yara  Nadia  On loan  All but loans
        the start      18     0      0        0             18
        event 1        11     7      0        0             18
        event 2        12     7      0        1             18
        event 3         9     7      3        1             18
        event 4         8     7      3        0             18

      Sharing Out the Herd: own story, level easy, seed 1

      """
  })
}

test "the key quotes the listed facts in order, and works from them" with scenarios {
  with_tool(() => {
    write_story("""
      herder Ann 16
      herder Ben 20
      Ben takes 1/4 of Ann's original
      Ann takes 1/3 of Ben's remainder
      tell total
      tell Ben

      """)
    result =
      run_command("--story story.txt --level easy --seed 1 --animal goat --text --key /dev/stdout")
    expect result.exit_code == 0 and result.stdout == """
      The Neighbors' Goats

      Ann and Ben are neighbors, and each keeps a herd of goats.

      1. Ben takes one quarter of Ann's original herd.
      2. Ann takes one third of what remains in Ben's herd.

      At the end:
      - Together, Ann and Ben have 36 goats.
      - Ben has 16 goats.

      How many goats did Ann and Ben each have at the start?

      {glossary}

      Sharing Out the Herd: own story, level easy, seed 1
      At the start, Ann had 16 goats and Ben had 20 goats.

      Start from the end: Together, Ann and Ben have 36 goats. Ben has 16 goats.
        Call Ann's herd 1 unit. Ben has 16.
        Together they have 1 unit + 16, which is 36.
        So 1 unit is 36 − 16 = 20.
        At the end, Ann has 20 and Ben has 16.

      Undo event 2: Ann takes one third of what remains in Ben's herd.
        What Ben kept is two thirds, so one third is 16 ÷ 2 = 8.
        Ben had 3 × 8 = 24.
        Ann took 24 − 16 = 8.
        Ann had 20 − 8 = 12.

      Undo event 1: Ben takes one quarter of Ann's original herd.
        What Ann kept is three quarters, so one quarter is 12 ÷ 3 = 4.
        Ann had 4 × 4 = 16.
        Ben took 16 − 12 = 4.
        Ben had 24 − 4 = 20.

      Check by playing the story forward
        After      Ann  Ben  In all
        the start   16   20      36
        event 1     12   24      36
        event 2     20   16      36

      Sharing Out the Herd: own story, level easy, seed 1

      """
  })
}

test "a total that's listed beside every herd leaves nothing to work out" with scenarios {
  with_tool(() => {
    write_story("""
      herder Ann 12
      herder Ben 7
      Ann doubles Ben
      tell total
      tell Ben
      tell Ann

      """)
    result =
      run_command("--story story.txt --level hard --seed 1 --animal goat --text --key /dev/stdout")
    expect result.exit_code == 0 and result.stdout == """
      The Neighbors' Goats

      Ann and Ben are neighbors, and each keeps a herd of goats.

      1. Ann gives Ben as many goats as Ben already has, doubling Ben's herd.

      At the end:
      - Together, Ann and Ben have 19 goats.
      - Ben has 14 goats.
      - Ann has 5 goats.

      How many goats did Ann and Ben each have at the start?

      {glossary}

      Sharing Out the Herd: own story, level hard, seed 1
      At the start, Ann had 12 goats and Ben had 7 goats.

      Start from the end: Together, Ann and Ben have 19 goats. Ben has 14 goats. Ann has 5 goats.

      Undo event 1: Ann gives Ben as many goats as Ben already has, doubling Ben's herd.
        The gift is half of Ben's herd: 14 ÷ 2 = 7.
        Ann had 5 + 7 = 12.
        Ben had 14 − 7 = 7.

      Check by playing the story forward
        After      Ann  Ben  In all
        the start   12    7      19
        event 1      5   14      19

      Sharing Out the Herd: own story, level hard, seed 1

      """
  })
}

test "both pages say that a doubling of the borrower's herd counts the loan" with scenarios {
  with_tool(() => {
    write_story("""
      herder Omar 10
      herder Zoë 20
      Omar borrows 2
      Lucy takes 2/3 of Omar's remainder
      Zoë doubles Omar
      Omar repays

      """)
    result =
      run_command("--story story.txt --level easy --seed 1 --animal goat --text --key /dev/stdout")
    expect result.exit_code == 0 and result.stdout == """
      Omar and the Borrowed Goats

      Omar and Zoë are neighbors, and each keeps a herd of goats. Lucy comes to visit, bringing no goats.

      1. To make the next division work, Omar borrows 2 goats from a trader.
      2. Lucy takes two thirds of Omar's original herd, counting the 2 borrowed goats.
      3. Zoë gives Omar as many goats as Omar already has, counting the 2 borrowed goats, doubling Omar's herd.
      4. Omar returns the 2 borrowed goats to the trader.

      At the end:
      - Omar has 6 goats.
      - Zoë has 16 goats.

      How many goats did Omar and Zoë each have at the start?

      {glossary}

      Sharing Out the Herd: own story, level easy, seed 1
      At the start, Omar had 10 goats and Zoë had 20 goats.

      Start from the end: Omar has 6 goats. Zoë has 16 goats.

      Undo event 4: Omar returns the 2 borrowed goats to the trader.
        Omar had 6 + 2 = 8.

      Undo event 3: Zoë gives Omar as many goats as Omar already has, counting the 2 borrowed goats, doubling Omar's herd.
        The gift is half of Omar's herd: 8 ÷ 2 = 4.
        Zoë had 16 + 4 = 20.
        Omar had 8 − 4 = 4.

      Undo event 2: Lucy takes two thirds of Omar's original herd, counting the 2 borrowed goats.
        What Omar kept is one third of the herd.
        Omar had 3 × 4 = 12.

      Undo event 1: To make the next division work, Omar borrows 2 goats from a trader.
        Omar had 12 − 2 = 10.

      Check by playing the story forward
        After      Omar  Zoë  Lucy  On loan  All but loans
        the start    10   20     0        0             30
        event 1      12   20     0        2             30
        event 2       4   20     8        2             30
        event 3       8   16     8        2             30
        event 4       6   16     8        0             30

      Sharing Out the Herd: own story, level easy, seed 1

      """
  })
}

test "the 17 camels are worked out with 18 boxes" with scenarios {
  with_tool(() => {
    write_story("""
      herder Omar 17
      Omar borrows 1
      Ali takes 1/2 of Omar's original
      Bilal takes 1/3 of Omar's original
      Karim takes 1/9 of Omar's original
      Omar repays

      """)
    result =
      run_command("--story story.txt --level easy --seed 1 --animal camel --text --key /dev/stdout")
    expect result.exit_code == 0 and result.stdout == """
      Omar and the Borrowed Camel

      Omar keeps a herd of camels. Ali, Bilal and Karim come to visit, bringing no camels.

      1. To make the next division work, Omar borrows 1 camel from a trader.
      2. Ali takes one half of Omar's original herd, counting the borrowed camel.
      3. Bilal takes one third of Omar's original herd, counting the borrowed camel.
      4. Karim takes one ninth of Omar's original herd, counting the borrowed camel.
      5. Omar returns the borrowed camel to the trader.

      At the end:
      - Omar has no camels left.

      How many camels were in Omar's original herd?

      {glossary}

      Sharing Out the Herd: own story, level easy, seed 1
      At the start, Omar had 17 camels.

      Start from the end: Omar has no camels left.

      Undo event 5: Omar returns the borrowed camel to the trader.
        Omar had 0 + 1 = 1.

      Undo event 4: Karim takes one ninth of Omar's original herd, counting the borrowed camel.
        Draw Omar's original herd, counting the borrowed camel, as 18 equal boxes.
        Karim took one ninth, which is 2 boxes.
        Omar had 2 boxes + 1.

      Undo event 3: Bilal takes one third of Omar's original herd, counting the borrowed camel.
        Draw Omar's original herd, counting the borrowed camel, as 18 equal boxes.
        Bilal took one third, which is 6 boxes.
        Omar had (2 boxes + 1) + 6 boxes = 8 boxes + 1.

      Undo event 2: Ali takes one half of Omar's original herd, counting the borrowed camel.
        Draw Omar's original herd, counting the borrowed camel, as 18 equal boxes.
        Ali took one half, which is 9 boxes.
        Omar had (8 boxes + 1) + 9 boxes = 17 boxes + 1.

      Undo event 1: To make the next division work, Omar borrows 1 camel from a trader.
        Omar had (17 boxes + 1) − 1 = 17 boxes.

      Measure a box
        Omar's original herd is 17 boxes.
        With the borrowed camel, it's 17 boxes + 1.
        We drew that as 18 boxes, so the other 1 box must hold 1.
        Omar began with 17 × 1 = 17.

      Check by playing the story forward
        After      Omar  Ali  Bilal  Karim  On loan  All but loans
        the start    17    0      0      0        0             17
        event 1      18    0      0      0        1             17
        event 2       9    9      0      0        1             17
        event 3       3    9      6      0        1             17
        event 4       1    9      6      2        1             17
        event 5       0    9      6      2        0             17

      Sharing Out the Herd: own story, level easy, seed 1

      """
  })
}

test "the 41 camels are worked out with 21 boxes" with scenarios {
  with_tool(() => {
    write_story("""
      herder Omar 41
      Omar borrows 1
      Ali takes 1/2 of Omar's original
      Bilal takes 1/3 of Omar's original
      Karim takes 1/7 of Omar's original
      Omar repays

      """)
    result = run_command(
      "--story story.txt --level medium --seed 1 --animal camel --text --key /dev/stdout"
    )
    expect result.exit_code == 0 and result.stdout == """
      Omar and the Borrowed Camel

      Omar keeps a herd of camels. Ali, Bilal and Karim come to visit, bringing no camels.

      1. To make the next division work, Omar borrows 1 camel from a trader.
      2. Ali takes one half of Omar's original herd, counting the borrowed camel.
      3. Bilal takes one third of Omar's original herd, counting the borrowed camel.
      4. Karim takes one seventh of Omar's original herd, counting the borrowed camel.
      5. Omar returns the borrowed camel to the trader.

      At the end:
      - Omar has no camels left.

      How many camels were in Omar's original herd?

      {glossary}

      Sharing Out the Herd: own story, level medium, seed 1
      At the start, Omar had 41 camels.

      Start from the end: Omar has no camels left.

      Undo event 5: Omar returns the borrowed camel to the trader.
        Omar had 0 + 1 = 1.

      Undo event 4: Karim takes one seventh of Omar's original herd, counting the borrowed camel.
        Draw Omar's original herd, counting the borrowed camel, as 21 equal boxes.
        Karim took one seventh, which is 3 boxes.
        Omar had 3 boxes + 1.

      Undo event 3: Bilal takes one third of Omar's original herd, counting the borrowed camel.
        Draw Omar's original herd, counting the borrowed camel, as 21 equal boxes.
        Bilal took one third, which is 7 boxes.
        Omar had (3 boxes + 1) + 7 boxes = 10 boxes + 1.

      Undo event 2: Ali takes one half of Omar's original herd, counting the borrowed camel.
        What Omar kept is one half of the herd.
        Omar had 2 × (10 boxes + 1) = 20 boxes + 2.

      Undo event 1: To make the next division work, Omar borrows 1 camel from a trader.
        Omar had (20 boxes + 2) − 1 = 20 boxes + 1.

      Measure a box
        Omar's original herd is 20 boxes + 1.
        With the borrowed camel, it's 20 boxes + 2.
        We drew that as 21 boxes, so the other 1 box must hold 2.
        Omar began with 20 × 2 + 1 = 41.

      Check by playing the story forward
        After      Omar  Ali  Bilal  Karim  On loan  All but loans
        the start    41    0      0      0        0             41
        event 1      42    0      0      0        1             41
        event 2      21   21      0      0        1             41
        event 3       7   21     14      0        1             41
        event 4       1   21     14      6        1             41
        event 5       0   21     14      6        0             41

      Sharing Out the Herd: own story, level medium, seed 1

      """
  })
}

test "two thirds and then a tenth of 30 are worked out with 10 boxes" with scenarios {
  with_tool(() => {
    write_story("""
      herder Omar
      Ali takes 2/3 of Omar's original
      Bilal takes 1/10 of Omar's original

      """)
    result =
      run_command("--story story.txt --level easy --seed 1 --animal goat --text --key /dev/stdout")
    expect result.exit_code == 0 and result.stdout == """
      Omar's Goats

      Omar keeps a herd of goats. Ali and Bilal come to visit, bringing no goats.

      1. Ali takes two thirds of Omar's original herd.
      2. Bilal takes one tenth of Omar's original herd.

      At the end:
      - Omar has 7 goats.

      How many goats were in Omar's original herd?

      {glossary}

      Sharing Out the Herd: own story, level easy, seed 1
      At the start, Omar had 30 goats.

      Start from the end: Omar has 7 goats.

      Undo event 2: Bilal takes one tenth of Omar's original herd.
        Draw Omar's original herd as 10 equal boxes.
        Bilal took one tenth, which is 1 box.
        Omar had 1 box + 7.

      Undo event 1: Ali takes two thirds of Omar's original herd.
        What Omar kept is one third of the herd.
        Omar had 3 × (1 box + 7) = 3 boxes + 21.

      Measure a box
        Omar's original herd is 3 boxes + 21.
        We drew that as 10 boxes, so the other 7 boxes must hold 21.
        One box holds 21 ÷ 7 = 3.
        Omar began with 3 × 3 + 21 = 30.

      Check by playing the story forward
        After      Omar  Ali  Bilal  In all
        the start    30    0      0      30
        event 1      10   20      0      30
        event 2       7   20      3      30

      Sharing Out the Herd: own story, level easy, seed 1

      """
  })
}
