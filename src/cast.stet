// Who and what a riddle is about. None of it changes the numbers.
import random
import ./story { Hand, max_hands }

pub table Animal | plural: Str {
  camel          | "camels"
  goat           | "goats"
  sheep          | "sheep"
  llama          | "llamas"
}

pub data Cast { animal: Animal, names: List<Text> } where names.size == max_hands

// Each has its own initial, which stands for that person in the pictures.
const all_names: List<Text> = [
  "Amira", "Bashir", "Chen", "Dalia", "Emeka", "Farid", "Greta", "Hana", "Jamal", "Kofi", "Leila",
  "Mateo", "Nadia", "Priya", "Rosa", "Samir", "Tariq", "Yara", "Zola",
]

// If no animal is asked for, the seed chooses one.
pub fn choose(seed: u32, animal: Animal?) -> Cast {
  var rng = random.stream(seed, -1)  // The maker uses the streams from 0 up.
  chosen = rng.sample(all_names, max_hands)
  Cast { animal: animal else rng.choice(Animal.all) else panic("there are animals"), names: chosen }
}

// The teacher's people come first. The names after theirs are never shown.
pub fn Cast.with_names(self, names: [Text]) -> Cast {
  Cast { ..self, names: names + @names[names.size..] }
}

pub fn Cast.name(self, hand: Hand) -> Str { @names[hand] }

// The letter that stands for a person in the pictures.
pub fn initial(name: Str) -> Char { name.chars.first() else panic("no name is empty") }

// As in "1 camel" and "3 camels".
pub fn Cast.count(self, count: Int) -> Text { count.with_noun(@animal.name, @animal.plural) }

test "no two people share an initial" {
  expect Set.of(all_names.map(name => name[0])).size == all_names.size
}

test "asking for an animal leaves the people as they were" (seed: u32, animal: Animal) {
  expect choose(seed, animal) == Cast { animal, names: choose(seed, none).names }
}
