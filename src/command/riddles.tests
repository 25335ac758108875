// The program's own riddles, each as a whole page of plain text.
import server/scenarios { run_command }
import ../main { with_tool }
import ../wording { glossary }

test "an easy riddle and its key" with scenarios {
  with_tool(() => {
    result = run_command("--level easy --seed 1 --paper letter --text --key /dev/stdout")
    expect result.exit_code == 0 and result.stdout == """
      Bashir and the Borrowed Goat

      Bashir keeps a herd of goats. Yara and Nadia come to visit, bringing no goats.

      1. Yara takes one third of Bashir's original herd, and then 1 more from Bashir.
      2. To make the next division work, Bashir borrows 1 goat from a trader.
      3. Nadia takes one quarter of what remains in Bashir's herd, counting the borrowed goat.
      4. Bashir returns the borrowed goat to the trader.

      At the end:
      - Bashir has 8 goats.

      How many goats were in Bashir's original herd?

      {glossary}

      Sharing Out the Herd: level easy, seed 1
      At the start, Bashir had 18 goats.

      Start from the end: Bashir has 8 goats.

      Undo event 4: Bashir returns the borrowed goat to the trader.
        Bashir had 8 + 1 = 9.

      Undo event 3: Nadia takes one quarter of what remains in Bashir's herd, counting the borrowed goat.
        What Bashir kept is three quarters, so one quarter is 9 ÷ 3 = 3.
        Bashir had 4 × 3 = 12.

      Undo event 2: To make the next division work, Bashir borrows 1 goat from a trader.
        Bashir had 12 − 1 = 11.

      Undo event 1: Yara takes one third of Bashir's original herd, and then 1 more from Bashir.
        Put back the extra 1: 11 + 1 = 12.
        That is two thirds, so one third is 12 ÷ 2 = 6.
        Bashir had 3 × 6 = 18.

      Check by playing the story forward
        After      Bashir  Yara  Nadia  On loan  All but loans
        the start      18     0      0        0             18
        event 1        11     7      0        0             18
        event 2        12     7      0        1             18
        event 3         9     7      3        1             18
        event 4         8     7      3        0             18

      Sharing Out the Herd: level easy, seed 1

      """
  })
}

test "a medium riddle that ends with a total" with scenarios {
  with_tool(() => {
    result = run_command("--level medium --seed 7 --animal llama --paper a4 --text")
    expect result.exit_code == 0 and result.stdout == """
      Zola and the Borrowed Llamas

      Tariq and Zola are neighbors, and each keeps a herd of llamas.

      1. Zola takes one half of Tariq's original herd.
      2. To make the next division work, Zola borrows 2 llamas from a trader.
      3. Tariq takes one fifth of what remains in Zola's herd, counting the 2 borrowed llamas.
      4. Zola returns the 2 borrowed llamas to the trader.
      5. Tariq gives Zola as many llamas as Zola already has, doubling Zola's herd.

      At the end:
      - Zola has 44 llamas.
      - Together, Tariq and Zola have 50 llamas.

      How many llamas did Tariq and Zola each have at the start?

      {glossary}

      Sharing Out the Herd: level medium, seed 7

      """
  })
}
