// Finds where a line may break: at any space that isn't inside a sum or an amount.

// Splits a text into the pieces that have to stay on one line. Each is a word, a whole sum, or an
// amount such as "18 boxes".
pub fn split(text: Str) -> List<Text> {
  var phrases = List<Text>()
  words = text.words().list()
  for at, word in words {
    if at > 0 and belong_together(words[at - 1], word) {
      phrases[phrases.size - 1].add(" {word}")
    } else {
      phrases.push(word)
    }
  }

  phrases
}

fn belong_together(word: Str, next: Str) -> Bool {
  is_count = word[word.size - 1].is_digit() or word == "equal"
  is_counted = ["box", "unit", "equal"].any(start => next.starts_with(start))
  is_sign(word) or is_sign(next) or is_count and is_counted
}

fn is_sign(word: Str) -> Bool { word is "+" | "−" | "×" | "÷" | "=" }

expect split("") == []
expect split("Bashir had 4 × 3 = 12.") == ["Bashir", "had", "4 × 3 = 12."]

expect split("the extra 1: (1 box + 4) − 1 = 1 box + 3.")
  == ["the", "extra", "1:", "(1 box + 4) − 1 = 1 box + 3."]

expect split("has 3 units and 1 unit + 27, so") == ["has", "3 units", "and", "1 unit + 27,", "so"]
expect split("as 18 equal boxes. One box") == ["as", "18 equal boxes.", "One", "box"]
