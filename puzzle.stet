// A puzzle's clues, and what each of them says about the starting row.

import big
import ./additive { Problem, Rule }

// Says that a cell has this value. The starting row is generation 0, and positions count from 0.
pub data Clue { generation: big.Integer, position: Int, value: Int }

pub fn Clue.new(generation: Int, position: Int, value: Int) -> Clue {
  Clue { generation: big.Integer.from_int(generation), position, value }
}

// The same as `Clue.new`, for a generation that may not fit in an Int.
pub fn Clue.far(generation: big.Nat, position: Int, value: Int) -> Clue {
  Clue { generation: generation.to_integer(), position, value }
}

pub type ClueFault = negative_generation | position_outside_row | value_not_a_remainder

ClueFault is Shown {
  fn text(self) -> Text {
    match self {
      :negative_generation => "its generation is negative"
      :position_outside_row => "its position is outside the row"
      :value_not_a_remainder => "its value is negative, or isn't below the prime"
    }
  }
}

// Each clue makes sense by itself, though they may disagree.
pub type Puzzle {
  pub readonly rule: Rule,
  pub readonly width: Size,
  pub readonly clues: List<Clue>,
}

internal fn Puzzle.new(rule: Rule, width: Int, clues: [Clue]) -> Puzzle fails Problem {
  if Size.of(width) is none { fail :not_a_width(width) }
  for number, clue in clues {
    if clue.generation.negative { fail :bad_clue(number, :negative_generation) }
    if not (0 <= clue.position < width) { fail :bad_clue(number, :position_outside_row) }
    if not (0 <= clue.value < rule.prime) { fail :bad_clue(number, :value_not_a_remainder) }
  }

  Puzzle { rule, width, clues }
}

// Returns the weights that give a cell of that generation from the starting row. They're a row of
// the jump's matrix, which is its own transpose once both of its axes are reversed.
internal fn Puzzle.probe(self, generation: big.Nat, position: Int) -> List<Int> {
  seed = List.filled_by(@width, at => Int(at == @width - 1 - position))
  @rule.advance(seed, generation).reversed()
}
