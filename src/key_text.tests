import ./cast { Cast }
import ./examples { double, gift, people, riddle_of }
import ./story { Event }

test "the key as plain text" {
  events: List<Event> = [gift(0, 2, 3), double(0, 1)]
  riddle = riddle_of(events, [:has(0, 5), :has(1, 14)], [15, 7, 0, 0, 0, 0])
  expect write(key.explain(riddle, people())) == """
    At the start, Amira had 15 camels and Bashir had 7 camels.

    Start from the end: Amira has 5 camels. Bashir has 14 camels.

    Undo event 2: Amira gives Bashir as many camels as Bashir already has, doubling Bashir's herd.
      The gift is half of Bashir's herd: 14 ÷ 2 = 7.
      Amira had 5 + 7 = 12.
      Bashir had 14 − 7 = 7.

    Undo event 1: Amira gives Chen 3 camels.
      Amira had 12 + 3 = 15.

    Check by playing the story forward
      After      Amira  Bashir  Chen  In all
      the start     15       7     0      22
      event 1       12       7     3      22
      event 2        5      14     3      22

    """
}

test "the plain table lines up under an accented name, and under one shorter than its herd" {
  events: List<Event> = [gift(0, 2, 60), gift(1, 2, 60)]
  riddle = riddle_of(events, [:has(0, 5), :has(1, 1)], [65, 61, 0, 0, 0, 0])
  named = Cast { animal: :goat, names: ["Zoë", "Élodie", "Al", "Bo", "Cy", "Di"] }
  expect write(key.explain(riddle, named)).ends_with("""
      After      Zoë  Élodie   Al  In all
      the start   65      61    0     126
      event 1      5      61   60     126
      event 2      5       1  120     126

    """)
}
