// The answers about a puzzle.

import big
import ./additive { Problem, check_remainders, to_generations }
import ./ancestry { Check, choices_at }
import ./deductions { Deductions }
import ./modular
import ./puzzle { Puzzle }

pub type Verdict = solved(Solutions) | impossible(Check)

// All of the starting rows whose patterns show every clue. There's at least one. There can be far
// too many to list, so each is made when it's asked for.
pub type Solutions {
  // One of the rows, for when any will do.
  pub readonly example: List<Int>,
  known: Deductions,
}

// Returns how many remainders can be chosen freely in `pick`.
pub fn Solutions.freedom(self) -> Size { @known.basis.free.size }

// Returns how many rows there are, which is the prime to the power of `freedom()`.
pub fn Solutions.count(self) -> big.Nat {
  big.Nat.from_u64(u64(@known.basis.prime)).pow(@freedom())
}

// Returns the row for a list of `freedom()` remainders. Each list gives a different row, so random
// choices give every row the same chance.
pub fn Solutions.pick(self, choices: [Int]) -> List<Int> fails Problem {
  if choices.size != @freedom() { fail :wrong_size(@freedom()) }
  check_remainders(choices, @known.basis.prime)
  @known.solution(choices)
}

// Returns the rows one by one, from index 0, and none if the index isn't from 0 to `count() - 1`.
pub fn Solutions.get(self, index: Int) -> List<Int>? {
  @known.solution(try choices_at(index, @known.basis.prime, @freedom()))
}

// Returns, for each cell of that generation, the value that every solution has there, or none if
// the cell is open because two solutions differ.
pub fn Solutions.forced(self, generation: Int) -> List<Int?> fails Problem {
  @forced_far(to_generations(generation))
}

// The same as `forced`, for a generation that may not fit in an Int.
pub fn Solutions.forced_far(self, generation: big.Nat) -> List<Int?> {
  List.filled_by(@example.size, position => @forced_cell(generation, position))
}

fn Solutions.forced_cell(self, generation: big.Nat, position: Int) -> Int? {
  probe = @known.puzzle.probe(generation, position)
  if @known.basis.determines(probe) {
    modular.dot(probe, @example, @known.basis.prime)
  } else {
    none
  }
}

// Returns the numbers, rising, of each clue that could be removed alone without changing the
// solutions. They can't always go together.
pub fn Solutions.spare(self) -> List<Int> {
  var numbers = List<Int>()
  for number in 0..@known.puzzle.clues.size {
    if not @known.is_needed(number) { numbers.push(number) }
  }

  numbers
}

// Returns the numbers, rising, of the clues whose cells aren't forced by those before them. They
// have the same solutions as the whole list, and taken by themselves none is spare.
pub fn Solutions.trimmed(self) -> List<Int> { @known.kept }

internal fn solve(puzzle: Puzzle) -> Verdict {
  var known = Deductions.new(puzzle)
  for _ in puzzle.clues {
    if known.add_next_clue() is some(check) { return :impossible(check) }
  }

  :solved(Solutions { example: known.solution(List.filled(known.basis.free.size, 0)), known })
}
