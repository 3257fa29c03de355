// The evidence that a question has no answer, which ancestors and puzzles both give.

import ./additive { Problem, Rule, check_list }
import ./meaning { are_remainders, explains_list, passes, rules_out, settles }
import ./modular
import ./puzzles/puzzle { Puzzle }

// Shows that a target has no ancestor. A row passes if multiplying each cell by its weight and
// adding them up leaves no remainder. Every row that can be reached does, and the target doesn't.
// For clues that disagree, the row is a list of values, one for each clue.
pub type Check { pub readonly weights: List<Int>, pub readonly prime: Int }
  claim @prime >= 2 and are_remainders(@weights, @prime)

internal fn Check.new(take weights: List<Int>, prime: Int) -> Check {
  proved require prime >= 2, are_remainders(weights, prime)

  Check { weights, prime }
}

pub fn Check.passes(self, row: [Int]) -> Bool fails Problem {
  claim terminates
  claim never panics
  claim fails == (row.size != @weights.size or not are_remainders(row, @prime))
  claim if fails problem { explains_list(problem, row, @weights.size, @prime) }
  claim if succeeds { result == passes(row, @weights, @prime) }

  check_list(row, @weights.size, @prime)
  modular.dot(@weights, row, @prime) == 0
}

// The check shows that the target has no ancestor that far back.
pub spec fn Check.rules_out(self, rule: Rule, target: [Int], generations: Int) -> Bool {
  @prime == rule.prime and rules_out(@weights, rule, target, generations)
}

// The check shows that the puzzle has no solution, and which of its clues are to blame.
pub spec fn Check.settles(self, puzzle: Puzzle) -> Bool {
  @prime == puzzle.rule.prime and settles(@weights, puzzle)
}
