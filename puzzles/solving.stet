// The answers about a puzzle.

import big
import ../additive { Problem, check_list, to_generations }
import ../check { Check }
import ../meaning {
  blank, describes_cell, describes_generation, digits_of, explains_list, have_same_solutions,
  is_needed_among, is_prime_number, is_row, is_spare, is_trimmed_avoiding, is_trimmed_list,
  lists_each_once, makes_sense, rise_below, solves,
}
import ../modular
import ../numbering
import ./deductions { Deductions }
import ./probing { Sweep }
import ./proofs/clues { solution_for }
import ./proofs/counting
import ./proofs/forcing
import ./proofs/levers { picked }
import ./proofs/trimming
import ./proofs/turns { is_in_turn }
import ./puzzle { Puzzle }

pub type Verdict = solved(Solutions) | impossible(Check)

// The answer is about this very puzzle, and if it's a check, that check settles it.
pub spec fn Verdict.answers(self, puzzle: Puzzle) -> Bool {
  match self {
    :solved(solutions) => solutions.puzzle() == puzzle
    :impossible(check) => check.settles(puzzle)
  }
}

// A giveaway that isn't the number of any clue. As a case of Problem, this would break each program
// that matches on all of those.
pub data NotAClue { number: Int }

NotAClue is Shown {
  fn text(self) -> Text { "giveaway {@number} isn't the number of a clue" }
}

// All of the starting rows whose patterns show every clue. There's at least one. There can be far
// too many to list, so each is made when it's asked for.
pub type Solutions {
  // One of the rows, for when any will do.
  pub readonly example: List<Int>,
  known: Deductions,
}
  claim @known.recipes.size == @known.puzzle.clues.size and solves(@known.puzzle, @example)
  claim @example == solution_for(@known, blank(@known.basis.free.size))

internal spec fn Solutions.deductions(self) -> Deductions { @known }

pub spec fn Solutions.puzzle(self) -> Puzzle { @known.puzzle }

pub spec fn Solutions.is_solution(self, row: [Int]) -> Bool { solves(@known.puzzle, row) }

// The indexes below `count` give solutions, all different, and there's no other solution.
pub spec fn Solutions.lists_each_row_once(self, count: Int) -> Bool {
  lists_each_once(count, index => @row_at(index), row => @is_solution(row))
}

// What `get` returns, for an index of any size.
pub spec fn Solutions.row_at(self, index: Int) -> [Int] {
  require index >= 0

  solution_for(@known, digits_of(index, @known.basis.prime, @known.basis.free.size))
}

// Returns how many remainders can be chosen freely in `pick`.
pub fn Solutions.freedom(self) -> Size {
  claim terminates
  claim never panics

  @known.basis.free.size
}

// Returns how many rows there are, which is the prime to the power of `freedom()`.
pub fn Solutions.count(self) -> big.Nat {
  claim terminates
  claim never panics except ["deep recursion"]

  // The count is exact.
  claim @lists_each_row_once(result.value())
  claim result.value() == @known.basis.prime.power(@freedom())

  proof counting.solutions_are_counted(self)
  numbering.count(@known.basis.prime, @freedom())
}

// Returns the row for a list of `freedom()` remainders. Each list gives a different row, so random
// choices give every row the same chance.
pub fn Solutions.pick(self, choices: [Int]) -> List<Int> fails Problem {
  claim terminates
  claim never panics
  claim fails == not is_row(choices, @freedom(), @known.basis.prime)
  claim if fails problem {
    explains_list(problem, choices, @freedom(), @known.basis.prime)
  }

  claim if succeeds {
    @is_solution(result)
      and result == solution_for(@known, choices)
      and picked(result, @known.basis.free) == choices
  }

  check_list(choices, @freedom(), @known.basis.prime)
  @known.solution(choices)
}

// Returns the rows one by one, from index 0, and none if the index isn't from 0 to `count() - 1`.
pub fn Solutions.get(self, index: Int) -> List<Int>? {
  claim terminates
  claim never panics
  claim (result is not none) == (0 <= index < @known.basis.prime.power(@freedom()))
  claim if result is some(row) { @is_solution(row) and row == @row_at(index) }
  claim if index == 0 { result == @example }

  @known.solution(try numbering.choices_at(index, @known.basis.prime, @freedom()))
}

// Returns, for each cell of that generation, the value that every solution has there, or none if
// the cell is open because two solutions differ.
pub fn Solutions.forced(self, generation: Int) -> List<Int?> fails Problem {
  claim terminates
  claim never panics except [modular.not_really_prime]
  claim before modular.not_really_prime(modulus) { modulus == @puzzle().rule.prime }
  claim fails == (generation < 0)
  claim if fails problem { problem is :negative_generations }
  claim if succeeds { describes_generation(result, @puzzle(), generation) }

  @forced_far(to_generations(generation))
}

// The same as `forced`, for a generation that may not fit in an Int.
pub fn Solutions.forced_far(self, generation: big.Nat) -> List<Int?> {
  claim terminates
  claim never panics except [modular.not_really_prime]
  claim before modular.not_really_prime(modulus) { modulus == @puzzle().rule.prime }
  claim describes_generation(result, @puzzle(), generation.value())

  (rule, width) = (@known.puzzle.rule, @example.size)
  var cells = List<Int?>.filled(width, none), sweep = Sweep.new(rule, width, generation)
  while sweep.next() is some((position, probe)) {
    invariant cells.size == width and every at in 0..width {
      sweep.still_owes(at) or describes_cell(cells[at], @puzzle(), generation.value(), at)
    }

    decreases sweep.remaining

    proof forcing.cell_is_forced_or_open(@known, @example, generation.value(), position)
    cells[position] = @forced_reading(probe)
  }

  cells
}

// Returns what the probe reads from every solution, or none if that differs between them.
fn Solutions.forced_reading(self, probe: [Int]) -> Int? {
  proved require is_row(probe, @known.basis.width, @known.basis.prime)

  if not @known.basis.determines(probe) { return none }
  modular.dot(probe, @example, @known.basis.prime)
}

// Returns the numbers, rising, of each clue that could be removed alone without changing the
// solutions. They can't always go together.
pub fn Solutions.spare(self) -> List<Int> {
  spec puzzle = @puzzle()
  claim terminates
  claim never panics
  claim rise_below(result, puzzle.clues.size)
  claim if is_prime_number(puzzle.rule.prime) {
    every number in 0..puzzle.clues.size { result.has(number) == is_spare(puzzle, number) }
  }

  var numbers = List<Int>()
  for number in 0..@known.puzzle.clues.size {
    invariant rise_below(numbers, number)

    if not @known.is_needed(number) { numbers.push(number) }
  }

  numbers
}

// Returns the numbers, rising, of the clues whose cells aren't forced by those before them. They
// have the same solutions as the whole list, and taken by themselves none is spare.
pub fn Solutions.trimmed(self) -> List<Int> {
  claim terminates
  claim never panics
  claim is_trimmed_list(result, @puzzle()) and have_same_solutions(result, @puzzle())
  claim every number in result { is_needed_among(@puzzle(), result, number) }

  proof trimming.kept_clues_are_trimmed(@known)
  @known.kept
}

// The same as `trimmed`, but the giveaways, which are clue numbers, wait until all of the other
// clues have had their turn. So one is only kept if the solutions would change without it.
pub fn Solutions.trimmed_avoiding(self, giveaways: [Int]) -> List<Int> fails NotAClue {
  spec puzzle = @puzzle()
  claim terminates
  claim never panics except [modular.not_really_prime]
  claim before modular.not_really_prime(modulus) { modulus == @puzzle().rule.prime }
  claim fails == any number in giveaways { not (0 <= number < puzzle.clues.size) }
  claim if fails problem {
    giveaways.first_where(number => not (0 <= number < puzzle.clues.size)) == problem.number
  }

  claim if succeeds {
    is_trimmed_avoiding(result, puzzle, giveaways)
      and have_same_solutions(result, puzzle)
      and every number in result { is_needed_among(puzzle, result, number) }
  }

  count = @known.puzzle.clues.size
  if giveaways.find_where(number => number < 0 or number >= count) is some(at) {
    fail NotAClue { number: giveaways[at] }
  }

  order = giveaways_last(count, giveaways)
  chosen = @known.kept_in_order(order)
  spec unsorted = chosen
  numbers = chosen.sorted()
  proof turns.giveaways_are_avoided(puzzle, giveaways, order, unsorted, numbers)
  numbers
}

fn giveaways_last(count: Size, giveaways: [Int]) -> List<Int> {
  claim is_in_turn(result, count, giveaways)

  (numbers, named) = (List.filled_by(count, number => number), Set.of(giveaways))
  numbers.filter(number => not named.has(number)) + numbers.filter(number => named.has(number))
}

pub fn solve(puzzle: Puzzle) -> Verdict {
  proved require makes_sense(puzzle)
  claim before modular.not_really_prime(modulus) { modulus == puzzle.rule.prime }
  claim result.answers(puzzle)

  var known = Deductions.new(puzzle)
  for number in 0..puzzle.clues.size {
    invariant known.puzzle == puzzle and known.recipes.size == number

    if known.add_next_clue() is some(check) { return :impossible(check) }
  }

  :solved(Solutions { example: known.solution(List.filled(known.basis.free.size, 0)), known })
}
