// Story files, and the whole page that a pupil gets for each.
import server/scenarios { run_command }
import ../main { with_tool, write_story }
import ../wording { glossary }

test "the 17 camels, from a file" with scenarios {
  with_tool(() => {
    write_story("""
      herder Omar 17
      Omar borrows 1
      Ali takes 1/2 of Omar's original
      Bilal takes 1/3 of Omar's original
      Karim takes 1/9 of Omar's original
      Omar repays

      """)
    result = run_command("--story story.txt --seed 1 --animal camel --text")
    expect result.exit_code == 0 and result.stdout == """
      Omar and the Borrowed Camel

      Omar keeps a herd of camels. Ali, Bilal and Karim come to visit, bringing no camels.

      1. To make the next division work, Omar borrows 1 camel from a trader.
      2. Ali takes one half of Omar's original herd, counting the borrowed camel.
      3. Bilal takes one third of Omar's original herd, counting the borrowed camel.
      4. Karim takes one ninth of Omar's original herd, counting the borrowed camel.
      5. Omar returns the borrowed camel to the trader.

      At the end:
      - Omar has no camels left.

      How many camels were in Omar's original herd?

      {glossary}

      Sharing Out the Herd: own story, level medium, seed 1

      """
  })
}

test "the only start is found, and twelfths and tenths are in words" with scenarios {
  with_tool(() => {
    write_story("""
      herder Ines
      Lucy takes 5/12 of Ines's remainder and 1 more
      Ben takes 3/10 of Ines's remainder

      """)
    result = run_command("--story story.txt --level easy --seed 12345 --animal llama --text")
    expect result.exit_code == 0 and result.stdout == """
      Ines's Llamas

      Ines keeps a herd of llamas. Lucy and Ben come to visit, bringing no llamas.

      1. Lucy takes five twelfths of Ines's original herd, and then 1 more from Ines.
      2. Ben takes three tenths of what remains in Ines's herd.

      At the end:
      - Ines has 14 llamas.

      How many llamas were in Ines's original herd?

      {glossary}

      Sharing Out the Herd: own story, level easy, seed 12345

      """
  })
}

test "accents, long names, extra spaces and Windows line ends" with scenarios {
  with_tool(() => {
    write_story(
      "herder Zoë 26\r\nherder Maximilian 14\r\nherder Élodie 8\r\n\r\nZoë doubles Maximilian\r\n"
        + "Zoë doubles Élodie\r\n  Maximilian  doubles Zoë \r\nMaximilian doubles Élodie\r\n"
        + "Élodie doubles Zoë\r\nÉlodie doubles Maximilian\r\nZoë gives Al 1"
    )
    result = run_command("--story story.txt --level easy --seed 5 --animal sheep --text")
    expect result.exit_code == 0 and result.stdout == """
      The Neighbors' Sheep

      Zoë, Maximilian and Élodie are neighbors, and each keeps a herd of sheep. Al comes to visit, bringing no sheep.

      1. Zoë gives Maximilian as many sheep as Maximilian already has, doubling Maximilian's herd.
      2. Zoë gives Élodie as many sheep as Élodie already has, doubling Élodie's herd.
      3. Maximilian gives Zoë as many sheep as Zoë already has, doubling Zoë's herd.
      4. Maximilian gives Élodie as many sheep as Élodie already has, doubling Élodie's herd.
      5. Élodie gives Zoë as many sheep as Zoë already has, doubling Zoë's herd.
      6. Élodie gives Maximilian as many sheep as Maximilian already has, doubling Maximilian's herd.
      7. Zoë gives Al 1 sheep.

      At the end:
      - Zoë has 15 sheep.
      - Maximilian has 16 sheep.
      - Élodie has 16 sheep.

      How many sheep did Zoë, Maximilian and Élodie each have at the start?

      {glossary}

      Sharing Out the Herd: own story, level easy, seed 5

      """
  })
}

test "separate accents and no-break spaces are read as they look" with scenarios {
  with_tool(() => {
    write_story(
      "herder Zoe\u{308} 12\nherder\u{a0}Fre\u{301}de\u{301}rique 9\n\u{a0}\n"
        + "Zoë gives Frédérique 3\u{a0}\nE\u{301}lodie takes 1/3\u{a0}of Zoe\u{308}'s remainder\n"
        + "tell Fre\u{301}de\u{301}rique\ntell Zoe\u{308}\n"
    )
    result = run_command("--story story.txt --level medium --seed 1 --animal llama --text")
    expect result.exit_code == 0 and result.stdout == """
      The Neighbors' Llamas

      Zoë and Frédérique are neighbors, and each keeps a herd of llamas. Élodie comes to visit, bringing no llamas.

      1. Zoë gives Frédérique 3 llamas.
      2. Élodie takes one third of what remains in Zoë's herd.

      At the end:
      - Frédérique has 12 llamas.
      - Zoë has 6 llamas.

      How many llamas did Zoë and Frédérique each have at the start?

      {glossary}

      Sharing Out the Herd: own story, level medium, seed 1

      """
  })
}

test "a doubling of another herd, or after the loan is repaid, doesn't mention it" with scenarios {
  with_tool(() => {
    write_story("""
      herder Ann 23
      herder Ben 7
      Ann borrows 1
      Lucy takes 1/4 of Ann's original
      Ann doubles Ben
      Ben doubles Ann
      Ann repays
      Ann doubles Ben
      tell Ann
      tell Ben

      """)
    result = run_command("--story story.txt --level medium --seed 1 --animal sheep --text")
    expect result.exit_code == 0 and result.stdout == """
      Ann and the Borrowed Sheep

      Ann and Ben are neighbors, and each keeps a herd of sheep. Lucy comes to visit, bringing no sheep.

      1. To make the next division work, Ann borrows 1 sheep from a trader.
      2. Lucy takes one quarter of Ann's original herd, counting the borrowed sheep.
      3. Ann gives Ben as many sheep as Ben already has, doubling Ben's herd.
      4. Ben gives Ann as many sheep as Ann already has, counting the borrowed sheep, doubling Ann's herd.
      5. Ann returns the borrowed sheep to the trader.
      6. Ann gives Ben as many sheep as Ben already has, doubling Ben's herd.

      At the end:
      - Ann has 18 sheep.
      - Ben has 6 sheep.

      How many sheep did Ann and Ben each have at the start?

      {glossary}

      Sharing Out the Herd: own story, level medium, seed 1

      """
  })
}

test "a story can end as it does in the book, on the hard level" with scenarios {
  with_tool(() => {
    write_story("""
      herder Ann 39
      herder Ben 21
      herder Cat 12
      Ann doubles Ben
      Ann doubles Cat
      Ben doubles Ann
      Ben doubles Cat
      Cat doubles Ann
      Cat doubles Ben
      tell Ann
      tell Ben
      tell Cat

      """)
    result = run_command("--story story.txt --level hard --seed 1 --animal camel --text")
    expect result.exit_code == 0 and result.stdout == """
      The Neighbors' Camels

      Ann, Ben and Cat are neighbors, and each keeps a herd of camels.

      1. Ann gives Ben as many camels as Ben already has, doubling Ben's herd.
      2. Ann gives Cat as many camels as Cat already has, doubling Cat's herd.
      3. Ben gives Ann as many camels as Ann already has, doubling Ann's herd.
      4. Ben gives Cat as many camels as Cat already has, doubling Cat's herd.
      5. Cat gives Ann as many camels as Ann already has, doubling Ann's herd.
      6. Cat gives Ben as many camels as Ben already has, doubling Ben's herd.

      At the end:
      - Ann has 24 camels.
      - Ben has 24 camels.
      - Cat has 24 camels.

      How many camels did Ann, Ben and Cat each have at the start?

      {glossary}

      Sharing Out the Herd: own story, level hard, seed 1

      """
  })
}

test "seven events can be followed by final facts" with scenarios {
  with_tool(() => {
    write_story(
      "herder Omar\r\nherder Zoë\r\nherder Ines\r\nOmar borrows 1\r\n"
        + "Lucy takes 1/3 of Omar's original\r\nOmar repays\r\nOmar gives Zoë 7\r\n"
        + "Zoë doubles Omar\r\nLucy takes 2/5 of Zoë's remainder and 2 more\r\n"
        + "Ines gives Omar 3\r\n\r\n  tell  Ines\r\ntell total\r\ntell Omar"
    )
    result = run_command("--story story.txt --level medium --seed 9 --animal sheep --text")
    expect result.exit_code == 0 and result.stdout == """
      Omar and the Borrowed Sheep

      Omar, Zoë and Ines are neighbors, and each keeps a herd of sheep. Lucy comes to visit, bringing no sheep.

      1. To make the next division work, Omar borrows 1 sheep from a trader.
      2. Lucy takes one third of Omar's original herd, counting the borrowed sheep.
      3. Omar returns the borrowed sheep to the trader.
      4. Omar gives Zoë 7 sheep.
      5. Zoë gives Omar as many sheep as Omar already has, doubling Omar's herd.
      6. Lucy takes two fifths of what remains in Zoë's herd, and then 2 more from Zoë.
      7. Ines gives Omar 3 sheep.

      At the end:
      - Ines has 50 sheep.
      - Together, Omar, Zoë and Ines have 76 sheep.
      - Omar has 7 sheep.

      How many sheep did Omar, Zoë and Ines each have at the start?

      {glossary}

      Sharing Out the Herd: own story, level medium, seed 9

      """
  })
}

test "a herd that's listed may be empty" with scenarios {
  with_tool(() => {
    write_story("""
      herder Omar 12
      herder Zoë 9
      Omar gives Zoë 4
      Lucy takes 1/2 of Omar's remainder and 4 more
      tell Zoë
      tell Omar

      """)
    result = run_command("--story story.txt --level medium --seed 2 --animal llama --text")
    expect result.exit_code == 0 and result.stdout == """
      The Neighbors' Llamas

      Omar and Zoë are neighbors, and each keeps a herd of llamas. Lucy comes to visit, bringing no llamas.

      1. Omar gives Zoë 4 llamas.
      2. Lucy takes one half of what remains in Omar's herd, and then 4 more from Omar.

      At the end:
      - Zoë has 13 llamas.
      - Omar has no llamas left.

      How many llamas did Omar and Zoë each have at the start?

      {glossary}

      Sharing Out the Herd: own story, level medium, seed 2

      """
  })
}
