// A puzzle's clues, and what it takes for them to make sense.

import big
import ../additive { Problem, Rule, check_width }
import ../meaning { explains_puzzle, fault_of, makes_sense }

// Says that a cell has this value. The starting row is generation 0, and positions count from 0.
pub data Clue { generation: big.Integer, position: Int, value: Int }

pub fn Clue.new(generation: Int, position: Int, value: Int) -> Clue {
  claim terminates
  claim never panics
  claim result.generation.value() == generation
    and result.position == position
    and result.value == value

  Clue { generation: big.Integer.from_int(generation), position, value }
}

// The same as `Clue.new`, for a generation that may not fit in an Int.
pub fn Clue.far(generation: big.Nat, position: Int, value: Int) -> Clue {
  claim terminates
  claim never panics
  claim result.generation.value() == generation.value()
    and result.position == position
    and result.value == value

  Clue { generation: generation.to_integer(), position, value }
}

pub type ClueFault = negative_generation | position_outside_row | value_not_a_remainder

ClueFault is Shown {
  fn text(self) -> Text {
    match self {
      :negative_generation => "its generation is negative"
      :position_outside_row => "its position is outside the row"
      :value_not_a_remainder => "its value is negative, or isn't below the prime"
    }
  }
}

pub data Puzzle { rule: Rule, width: Int, clues: List<Clue> }

pub fn validate(puzzle: Puzzle) fails Problem {
  claim fails == not makes_sense(puzzle)
  claim if fails problem { explains_puzzle(problem, puzzle) }

  check_width(puzzle.width)
  for number, clue in puzzle.clues {
    // The clues before this one make sense, so any fault here is the first.
    invariant every earlier in 0..number { fault_of(puzzle, puzzle.clues[earlier]) is none }

    if clue.generation.sign() < 0 { fail :bad_clue(number, :negative_generation) }
    if not (0 <= clue.position < puzzle.width) { fail :bad_clue(number, :position_outside_row) }
    if not (0 <= clue.value < puzzle.rule.prime) { fail :bad_clue(number, :value_not_a_remainder) }
  }
}
