import ./amount { Amount }
import ./examples { people }
import ./key { Piece }
import ./maker
import ./plot { Level }

test "a bar's cells are its boxes and its animals, end to end" {
  pieces: List<Piece> = [
    Piece { amount: Amount { boxes: 2, animals: 3 } },
    Piece { amount: Amount { boxes: 1 }, fate: :put_back },
  ]
  bar = Bar { hand: 0, label: "", pieces }
  step = Step { heading: "", lines: [], bars: [bar], box_size: 5 }
  expect cells(bar, step).map(cell => "{cell.from}-{cell.to} {cell.label} {cell.fate}")
    == ["0-5 ? stays", "5-10 ? stays", "10-13 3 stays", "13-18 ? put_back"]
}

test "every cell is wide enough to see" (level: Level, seed: u32) {
  for step in key.explain(maker.make(level, seed), people()).steps {
    for bar in step.bars {
      expect bar.pieces.all(piece => piece.amount.can_be_drawn())
      expect cells(bar, step).all(cell => (cell.to - cell.from) * width / animals_across(step) >= 4)
    }
  }
}
