// The program's own riddles, each as a whole page of plain text.
import server/scenarios { run_command }
import ../main { with_tool }
import ../wording { glossary }

test "an easy riddle and its key" with scenarios {
  with_tool(() => {
    result = run_command("--level easy --seed 1 --paper letter --text --key /dev/stdout")
    expect result.exit_code == 0 and result.stdout == """
      Bashir and the Borrowed Goat

      Bashir keeps a herd of goats. Yara and Nadia come to visit, bringing no goats.

      1. Yara takes one third of Bashir's original herd, and then 1 more from Bashir.
      2. To make the next division work, Bashir borrows 1 goat from a trader.
      3. Nadia takes one quarter of what remains in Bashir's herd, counting the borrowed goat.
      4. Bashir returns the borrowed goat to the trader.

      At the end:
      - Bashir has 8 goats.

      How many goats were in Bashir's original herd?

      {glossary}

      Sharing Out the Herd: level easy, seed 1
      At the start, Bashir had 18 goats.

      Start from the end: Bashir has 8 goats.

      Undo event 4: Bashir returns the borrowed goat to the trader.
        Bashir had 8 + 1 = 9.

      Undo event 3: Nadia takes one quarter of what remains in Bashir's herd, counting the borrowed goat.
        What Bashir kept is three quarters, so one quarter is 9 ÷ 3 = 3.
        Bashir had 4 × 3 = 12.

      Undo event 2: To make the next division work, Bashir borrows 1 goat from a trader.
        Bashir had 12 − 1 = 11.

      Undo event 1: Yara takes one third of Bashir's original herd, and then 1 more from Bashir.
        Put back the extra 1: 11 + 1 = 12.
        That is two thirds, so one third is 12 ÷ 2 = 6.
        Bashir had 3 × 6 = 18.

      Check by playing the story forward
        After      Bashir  Yara  Nadia  On loan  All but loans
        the start      18     0      0        0             18
        event 1        11     7      0        0             18
        event 2        12     7      0        1             18
        event 3         9     7      3        1             18
        event 4         8     7      3        0             18

      Sharing Out the Herd: level easy, seed 1

      """
  })
}

test "a medium riddle that ends with a total" with scenarios {
  with_tool(() => {
    result = run_command("--level medium --seed 7 --animal llama --paper a4 --text")
    expect result.exit_code == 0 and result.stdout == """
      Zola and the Borrowed Llamas

      Tariq and Zola are neighbors, and each keeps a herd of llamas.

      1. Zola takes one half of Tariq's original herd.
      2. To make the next division work, Zola borrows 2 llamas from a trader.
      3. Tariq takes one fifth of what remains in Zola's herd, counting the 2 borrowed llamas.
      4. Zola returns the 2 borrowed llamas to the trader.
      5. Tariq gives Zola as many llamas as Zola already has, doubling Zola's herd.

      At the end:
      - Zola has 44 llamas.
      - Together, Tariq and Zola have 50 llamas.

      How many llamas did Tariq and Zola each have at the start?

      {glossary}

      Sharing Out the Herd: level medium, seed 7

      """
  })
}

test "a medium riddle that ends with a comparison, and its key" with scenarios {
  with_tool(() => {
    result = run_command("--level medium --seed 13 --animal llama --text --key /dev/stdout")
    expect result.exit_code == 0 and result.stdout == """
      Hana and the Borrowed Llama

      Hana and Jamal are neighbors, and each keeps a herd of llamas.

      1. To make the next division work, Hana borrows 1 llama from a trader.
      2. Jamal takes one half of Hana's original herd, counting the borrowed llama.
      3. Hana returns the borrowed llama to the trader.
      4. Hana takes one third of what remains in Jamal's herd, and then 1 more from Jamal.
      5. Hana gives Jamal as many llamas as Jamal already has, doubling Jamal's herd.

      At the end:
      - Jamal has three times as many llamas as Hana.
      - Together, Hana and Jamal have 40 llamas.

      How many llamas did Hana and Jamal each have at the start?

      {glossary}

      Sharing Out the Herd: level medium, seed 13
      At the start, Hana had 33 llamas and Jamal had 7 llamas.

      Start from the end: Jamal has three times as many llamas as Hana. Together, Hana and Jamal have 40 llamas.
        Call Hana's herd 1 unit. Jamal has 3 units.
        Together they have 4 units, which is 40.
        So 1 unit is 40 ÷ 4 = 10.
        At the end, Hana has 10 and Jamal has 30.

      Undo event 5: Hana gives Jamal as many llamas as Jamal already has, doubling Jamal's herd.
        The gift is half of Jamal's herd: 30 ÷ 2 = 15.
        Hana had 10 + 15 = 25.
        Jamal had 30 − 15 = 15.

      Undo event 4: Hana takes one third of what remains in Jamal's herd, and then 1 more from Jamal.
        Put back the extra 1: 15 + 1 = 16.
        That is two thirds, so one third is 16 ÷ 2 = 8.
        Jamal had 3 × 8 = 24.
        Hana took 24 − 15 = 9.
        Hana had 25 − 9 = 16.

      Undo event 3: Hana returns the borrowed llama to the trader.
        Hana had 16 + 1 = 17.

      Undo event 2: Jamal takes one half of Hana's original herd, counting the borrowed llama.
        What Hana kept is one half of the herd.
        Hana had 2 × 17 = 34.
        Jamal took 34 − 17 = 17.
        Jamal had 24 − 17 = 7.

      Undo event 1: To make the next division work, Hana borrows 1 llama from a trader.
        Hana had 34 − 1 = 33.

      Check by playing the story forward
        After      Hana  Jamal  On loan  All but loans
        the start    33      7        0             40
        event 1      34      7        1             40
        event 2      17     24        1             40
        event 3      16     24        0             40
        event 4      25     15        0             40
        event 5      10     30        0             40

      Sharing Out the Herd: level medium, seed 13

      """
  })
}

test "a hard riddle whose key carries boxes back through a doubling and a herder's share"
    with scenarios {
  with_tool(() => {
    result = run_command("--level hard --seed 1302 --animal camel --text --key /dev/stdout")
    expect result.exit_code == 0 and result.stdout == """
      Priya and the Borrowed Camels

      Samir and Priya are neighbors, and each keeps a herd of camels. Mateo comes to visit, bringing no camels.

      1. Priya takes one half of Samir's original herd, and then 3 more from Samir.
      2. Priya gives Samir as many camels as Samir already has, doubling Samir's herd.
      3. Mateo takes one quarter of Samir's original herd, and then 2 more from Samir.
      4. Samir gives Priya as many camels as Priya already has, doubling Priya's herd.
      5. To make the next division work, Priya borrows 2 camels from a trader.
      6. Samir takes one sixth of what remains in Priya's herd, counting the 2 borrowed camels.
      7. Priya returns the 2 borrowed camels to the trader.

      At the end:
      - Priya has 33 camels.
      - Together, Samir and Priya have 66 camels.

      How many camels did Samir and Priya each have at the start?

      {glossary}

      Sharing Out the Herd: level hard, seed 1302
      At the start, Samir had 72 camels and Priya had 14 camels.

      Start from the end: Priya has 33 camels. Together, Samir and Priya have 66 camels.
        Call Samir's herd 1 unit. Priya has 33.
        Together they have 1 unit + 33, which is 66.
        So 1 unit is 66 − 33 = 33.
        At the end, Samir has 33 and Priya has 33.

      Undo event 7: Priya returns the 2 borrowed camels to the trader.
        Priya had 33 + 2 = 35.

      Undo event 6: Samir takes one sixth of what remains in Priya's herd, counting the 2 borrowed camels.
        What Priya kept is five sixths, so one sixth is 35 ÷ 5 = 7.
        Priya had 6 × 7 = 42.
        Samir took 42 − 35 = 7.
        Samir had 33 − 7 = 26.

      Undo event 5: To make the next division work, Priya borrows 2 camels from a trader.
        Priya had 42 − 2 = 40.

      Undo event 4: Samir gives Priya as many camels as Priya already has, doubling Priya's herd.
        The gift is half of Priya's herd: 40 ÷ 2 = 20.
        Samir had 26 + 20 = 46.
        Priya had 40 − 20 = 20.

      Undo event 3: Mateo takes one quarter of Samir's original herd, and then 2 more from Samir.
        Draw Samir's original herd as 8 equal boxes.
        Mateo took one quarter, which is 2 boxes, and 2 more.
        Samir had 46 + (2 boxes + 2) = 2 boxes + 48.

      Undo event 2: Priya gives Samir as many camels as Samir already has, doubling Samir's herd.
        The gift is half of Samir's herd: (2 boxes + 48) ÷ 2 = 1 box + 24.
        Priya had 20 + (1 box + 24) = 1 box + 44.
        Samir had (2 boxes + 48) − (1 box + 24) = 1 box + 24.

      Undo event 1: Priya takes one half of Samir's original herd, and then 3 more from Samir.
        Put back the extra 3: (1 box + 24) + 3 = 1 box + 27.
        That is one half of the herd.
        Samir had 2 × (1 box + 27) = 2 boxes + 54.
        Priya took (2 boxes + 54) − (1 box + 24) = 1 box + 30.
        Priya had (1 box + 44) − (1 box + 30) = 14.

      Measure a box
        Samir's original herd is 2 boxes + 54.
        We drew that as 8 boxes, so the other 6 boxes must hold 54.
        One box holds 54 ÷ 6 = 9.
        Samir began with 2 × 9 + 54 = 72.

      Check by playing the story forward
        After      Samir  Priya  Mateo  On loan  All but loans
        the start     72     14      0        0             86
        event 1       33     53      0        0             86
        event 2       66     20      0        0             86
        event 3       46     20     20        0             86
        event 4       26     40     20        0             86
        event 5       26     42     20        2             86
        event 6       33     35     20        2             86
        event 7       33     33     20        0             86

      Sharing Out the Herd: level hard, seed 1302

      """
  })
}
