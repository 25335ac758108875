import ./drawing
import ./examples { people }
import ./story

test "no two people share a color or a tint" {
  expect Set.of(List.filled_by(story.max_hands, hand => "{color(hand)}")).size == story.max_hands
  expect Set.of(List.filled_by(story.max_hands, hand => "{tint(hand)}")).size == story.max_hands
}

test "the banner shows the story's animal, and no other" {
  chosen = each(Animal.all)
  var sheet = Page.new(:a4)
  banner(edit sheet, 2, people(chosen))
  svg = sheet.finish("", "")
  for animal in Animal.all {
    expect svg.contains(figure(animal).xml()) == (animal == chosen)
  }
}

test "a figure shows an accented initial whole" {
  var sheet = Page.new(:a4)
  person(edit sheet, 0, 0, 0, Cast { animal: :goat, names: List.filled(6, "Élodie") })
  expect drawing.shapes_of(sheet.finish("", "")).any(shape => shape.text == "É")
}
