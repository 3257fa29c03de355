// The answers about a puzzle.

import big
import ./additive { Problem, check_remainders }
import ./ancestry { Check, choices_at }
import ./deductions { Deductions }
import ./puzzle { Puzzle }

pub type Verdict = solved(Solutions) | impossible(Check)

// All of the starting rows whose patterns show every clue. There's at least one. There can be far
// too many to list, so each is made when it's asked for.
pub type Solutions {
  // One of the rows, for when any will do.
  pub readonly example: List<Int>,
  known: Deductions,
}

// Returns how many remainders can be chosen freely in `pick`.
pub fn Solutions.freedom(self) -> Size { @known.basis.free.size }

// Returns how many rows there are, which is the prime to the power of `freedom()`.
pub fn Solutions.count(self) -> big.Nat {
  big.Nat.from_u64(u64(@known.basis.prime)).pow(@freedom())
}

// Returns the row for a list of `freedom()` remainders. Each list gives a different row, so random
// choices give every row the same chance.
pub fn Solutions.pick(self, choices: [Int]) -> List<Int> fails Problem {
  if choices.size != @freedom() { fail :wrong_size(@freedom()) }
  check_remainders(choices, @known.basis.prime)
  @known.solution(choices)
}

// Returns the rows one by one, from index 0, and none if the index isn't from 0 to `count() - 1`.
pub fn Solutions.get(self, index: Int) -> List<Int>? {
  @known.solution(try choices_at(index, @known.basis.prime, @freedom()))
}

internal fn solve(puzzle: Puzzle) -> Verdict {
  var known = Deductions.new(puzzle)
  for _ in puzzle.clues {
    if known.add_next_clue() is some(check) { return :impossible(check) }
  }

  :solved(Solutions { example: known.solution(List.filled(known.basis.free.size, 0)), known })
}
