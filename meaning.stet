// What the package's claims mean. Nothing here is compiled, and none of it calls the code.

import ./additive { Problem, Rule }
import ./puzzles/puzzle { Clue, ClueFault, Puzzle }

// Numbers and lists.

// A list without code's limit on its size.
pub spec data Numbers { items: List<Int> }

// A number of steps that may not fit in an Int.
pub spec data Steps { count: Int }

pub spec fn are_remainders(numbers: [Int], prime: Int) -> Bool {
  every at in 0..numbers.size { 0 <= numbers[at] < prime }
}

pub spec fn is_row(row: [Int], width: Int, prime: Int) -> Bool {
  row.size == width and are_remainders(row, prime)
}

// Each number is from 0 up to the limit, without reaching it, and is larger than those before it.
pub spec fn rise_below(numbers: [Int], limit: Int) -> Bool {
  every at in 0..numbers.size {
    0 <= numbers[at] < limit and every earlier in 0..at { numbers[earlier] < numbers[at] }
  }
}

// This is never negative, unlike the result of `%`.
pub spec fn rem(number: Int, prime: Int) -> Int {
  opaque

  claim if prime > 0 { 0 <= result < prime }
  claim if prime > 0 and number >= 0 { result == number % prime }
  claim if 0 <= number < prime { result == number }

  if prime > 0 { number.floor_mod(prime) } else { 0 }
}

pub spec fn item_at(numbers: [Int], at: Int) -> Int { numbers.get(at) else 0 }

// weights[0] * item(0) + weights[1] * item(1) + ...
pub spec fn weighted_sum(weights: [Int], item: fn(Int) -> Int) -> Int {
  range_list(0, weights.size).sum(at => weights[at] * item(at))
}

// Steps and jumps.

// The cell at a place that may be beyond the row's ends.
pub spec fn cell(rule: Rule, row: [Int], place: Int) -> Int {
  if 0 <= place < row.size {
    row[place]
  } else if rule.ends == :wrapping and row.size > 0 {
    row[rem(place, row.size)]
  } else {
    0
  }
}

pub spec fn neighborhood_sum(rule: Rule, row: [Int], place: Int) -> Int {
  weighted_sum(rule.weights, at => cell(rule, row, place + at - rule.weights.size / 2))
}

pub spec fn next(rule: Rule, row: [Int]) -> [Int] {
  opaque

  claim result.size == row.size
  claim every at in 0..row.size {
    result[at] == rem(neighborhood_sum(rule, row, at), rule.prime)
  }

  range_list(0, row.size).map(at => rem(neighborhood_sum(rule, row, at), rule.prime))
}

// The row after that many single steps.
pub spec fn after(rule: Rule, row: [Int], generations: Int) -> [Int] {
  decreases generations
  claim result.size == row.size
  claim if are_remainders(row, rule.prime) { are_remainders(result, rule.prime) }

  if generations <= 0 { row } else { next(rule, after(rule, row, generations - 1)) }
}

pub spec fn blank(width: Int) -> [Int] {
  opaque

  claim result.size == max(width, 0) and every at in 0..width { result[at] == 0 }

  range_list(0, width).map(_ => 0)
}

pub spec fn leads_to(rule: Rule, row: [Int], generations: Int, target: [Int]) -> Bool {
  are_remainders(row, rule.prime) and after(rule, row, generations) == target
}

// Counts and checks.

// The number's lowest digits, from the lowest up.
pub spec fn digits_of(number: Int, base: Int, count: Int) -> [Int] {
  require base >= 2, number >= 0
  decreases count
  claim result.size == max(count, 0) and are_remainders(result, base)
  claim if number == 0 {
    every digit in result { digit == 0 }
  }

  if count <= 0 { [] } else { [number % base] + digits_of(number / base, base, count - 1) }
}

// The indexes below `count` give rows that are wanted, all different, and no other row is wanted.
pub spec fn lists_each_once(
  count: Int,
  row_at: fn(Int) -> [Int],
  is_wanted: fn([Int]) -> Bool,
) -> Bool {
  (every index in 0..count {
    is_wanted(row_at(index)) and every earlier in 0..index { row_at(earlier) != row_at(index) }
  })
    and every row: List<Int> {
      if is_wanted(row) {
        any index in 0..count { row_at(index) == row }
      }
    }
}

pub spec fn passes(row: [Int], weights: [Int], prime: Int) -> Bool {
  rem(weighted_sum(weights, at => item_at(row, at)), prime) == 0
}

// The target fails the check, and whatever a starting row becomes in that many generations passes.
pub spec fn rules_out(weights: [Int], rule: Rule, target: [Int], generations: Int) -> Bool {
  weights.size == target.size
    and not passes(target, weights, rule.prime)
    and every start: List<Int> {
      if start.size == target.size { passes(after(rule, start, generations), weights, rule.prime) }
    }
}

// Puzzles, and their forced cells.

pub spec fn is_start(puzzle: Puzzle, row: [Int]) -> Bool {
  is_row(row, puzzle.width, puzzle.rule.prime)
}

// One cell of the pattern that grows from a starting row.
pub spec fn cell_of(puzzle: Puzzle, start: [Int], generation: Int, position: Int) -> Int {
  opaque

  claim if is_start(puzzle, start) { 0 <= result < puzzle.rule.prime }

  item_at(after(puzzle.rule, start, generation), position)
}

// What that pattern has at each clue's place.
pub spec fn shown_values(puzzle: Puzzle, start: [Int]) -> [Int] {
  opaque

  claim result.size == puzzle.clues.size
  claim every number, clue in puzzle.clues {
    result[number] == cell_of(puzzle, start, clue.generation.value(), clue.position)
  }

  puzzle.clues.map(clue => cell_of(puzzle, start, clue.generation.value(), clue.position))
}

pub spec fn given_values(puzzle: Puzzle) -> [Int] {
  opaque

  claim result.size == puzzle.clues.size
  claim every number, clue in puzzle.clues { result[number] == clue.value }

  puzzle.clues.map(clue => clue.value)
}

pub spec fn shows(puzzle: Puzzle, start: [Int], number: Int) -> Bool {
  item_at(shown_values(puzzle, start), number) == item_at(given_values(puzzle), number)
}

pub spec fn shows_first(puzzle: Puzzle, row: [Int], count: Int) -> Bool {
  is_start(puzzle, row) and every number in 0..count { shows(puzzle, row, number) }
}

pub spec fn solves(puzzle: Puzzle, row: [Int]) -> Bool {
  shows_first(puzzle, row, puzzle.clues.size)
}

// Every solution's pattern has that value there.
pub spec fn is_forced(puzzle: Puzzle, generation: Int, position: Int, value: Int) -> Bool {
  every row: List<Int> {
    if solves(puzzle, row) { cell_of(puzzle, row, generation, position) == value }
  }
}

// Two solutions' patterns differ there.
pub spec fn is_open(puzzle: Puzzle, generation: Int, position: Int) -> Bool {
  opaque

  any a: Numbers {
    any b: Numbers {
      solves(puzzle, a.items)
        and solves(puzzle, b.items)
        and cell_of(puzzle, a.items, generation, position)
          != cell_of(puzzle, b.items, generation, position)
    }
  }
}

pub spec fn describes_cell(cell: Int?, puzzle: Puzzle, generation: Int, position: Int) -> Bool {
  opaque

  if cell is some(value) {
    is_forced(puzzle, generation, position, value)
  } else {
    is_open(puzzle, generation, position)
  }
}

pub spec fn describes_generation(cells: [Int?], puzzle: Puzzle, generation: Int) -> Bool {
  cells.size == puzzle.width and every position in 0..cells.size {
    describes_cell(cells[position], puzzle, generation, position)
  }
}

// Spare clues and trimming.

pub spec fn shows_others(puzzle: Puzzle, row: [Int], number: Int) -> Bool {
  is_start(puzzle, row)
    and every other in 0..puzzle.clues.size { other == number or shows(puzzle, row, other) }
}

// Removing just this clue lets in no new solution.
pub spec fn is_spare(puzzle: Puzzle, number: Int) -> Bool {
  opaque

  every row: Numbers {
    if shows_others(puzzle, row.items, number) { shows(puzzle, row.items, number) }
  }
}

// The clues before this one force its cell to have its value.
pub spec fn follows_from_earlier(puzzle: Puzzle, number: Int) -> Bool {
  opaque

  every row: Numbers {
    if shows_first(puzzle, row.items, number) { shows(puzzle, row.items, number) }
  }
}

pub spec fn is_trimmed_list(numbers: [Int], puzzle: Puzzle) -> Bool {
  rise_below(numbers, puzzle.clues.size) and every number in 0..puzzle.clues.size {
    numbers.has(number) != follows_from_earlier(puzzle, number)
  }
}

// The clues with these numbers force this one's cell to have its value.
pub spec fn follows_from(puzzle: Puzzle, numbers: [Int], number: Int) -> Bool {
  opaque

  every row: Numbers {
    if is_start(puzzle, row.items)
        and (every other in numbers { shows(puzzle, row.items, other) }) {
      shows(puzzle, row.items, number)
    }
  }
}

// The giveaways take their turns after the other clues, and each group goes by rising number.
pub spec fn goes_before(giveaways: [Int], a: Int, b: Int) -> Bool {
  if giveaways.has(a) == giveaways.has(b) { a < b } else { giveaways.has(b) }
}

// The clues whose turns come before this one's force its cell to have its value.
pub spec fn follows_in_turn(puzzle: Puzzle, giveaways: [Int], number: Int) -> Bool {
  opaque

  every row: Numbers {
    if is_start(puzzle, row.items)
        and (every other in 0..puzzle.clues.size {
          not goes_before(giveaways, other, number) or shows(puzzle, row.items, other)
        }) {
      shows(puzzle, row.items, number)
    }
  }
}

pub spec fn is_trimmed_avoiding(numbers: [Int], puzzle: Puzzle, giveaways: [Int]) -> Bool {
  rise_below(numbers, puzzle.clues.size) and every number in 0..puzzle.clues.size {
    numbers.has(number) != follows_in_turn(puzzle, giveaways, number)
  }
}

// A starting row that shows the clues with these numbers shows them all.
pub spec fn have_same_solutions(numbers: [Int], puzzle: Puzzle) -> Bool {
  every row: List<Int> {
    if is_start(puzzle, row) and (every number in numbers { shows(puzzle, row, number) }) {
      solves(puzzle, row)
    }
  }
}

// Some starting row shows the other clues with these numbers, and doesn't show this one.
pub spec fn is_needed_among(puzzle: Puzzle, numbers: [Int], number: Int) -> Bool {
  opaque

  any row: Numbers {
    is_start(puzzle, row.items)
      and every other in numbers { shows(puzzle, row.items, other) == (other != number) }
  }
}

// Clues that disagree.

// The values that were given fail the check, and what any real pattern has at their places passes.
pub spec fn refutes(weights: [Int], puzzle: Puzzle) -> Bool {
  weights.size == puzzle.clues.size
    and not passes(given_values(puzzle), weights, puzzle.rule.prime)
    and every start: List<Int> {
      if is_start(puzzle, start) {
        passes(shown_values(puzzle, start), weights, puzzle.rule.prime)
      }
    }
}

pub spec fn first_agree(puzzle: Puzzle, count: Int) -> Bool {
  opaque

  any row: Numbers { shows_first(puzzle, row.items, count) }
}

pub spec fn shows_weighted(puzzle: Puzzle, row: [Int], weights: [Int], left_out: Int?) -> Bool {
  is_start(puzzle, row) and every number in 0..weights.size {
    weights[number] == 0 or number == left_out or shows(puzzle, row, number)
  }
}

// The clues that have a weight can all hold, apart from any that's left out.
pub spec fn agree_without(puzzle: Puzzle, weights: [Int], left_out: Int?) -> Bool {
  opaque

  any row: Numbers { shows_weighted(puzzle, row.items, weights, left_out) }
}

// The mistake is the first clue that can't hold along with those before it, and its weight is 1.
// Any other weight is on a clue that trimming those would keep, and the weighted clues disagree.
pub spec fn points_at(weights: [Int], puzzle: Puzzle, mistake: Int) -> Bool {
  opaque

  first_agree(puzzle, mistake)
    and not first_agree(puzzle, mistake + 1)
    and not agree_without(puzzle, weights, none)
    and every number in 0..weights.size {
      weights[number] == Int(number == mistake)
        or number < mistake and not follows_from_earlier(puzzle, number)
    }
}

pub spec fn needs_each_weighted_clue(weights: [Int], puzzle: Puzzle) -> Bool {
  every number in 0..weights.size {
    weights[number] == 0 or agree_without(puzzle, weights, number)
  }
}

// The check refutes the puzzle, points at its first mistake, and blames no clue needlessly.
pub spec fn settles(weights: [Int], puzzle: Puzzle) -> Bool {
  refutes(weights, puzzle)
    and (any mistake in 0..weights.size { points_at(weights, puzzle, mistake) })
    and if is_prime_number(puzzle.rule.prime) { needs_each_weighted_clue(weights, puzzle) }
}

// Refusals.

// The problem gives the position of the first number that isn't a remainder.
pub spec fn names_bad_number(problem: Problem, numbers: [Int], prime: Int) -> Bool {
  problem is :not_a_remainder(at)
    and 0 <= at < numbers.size
    and are_remainders(numbers[..at], prime)
    and not (0 <= numbers[at] < prime)
}

// The same, unless the list has the wrong size, and then the problem gives the right one.
pub spec fn explains_list(problem: Problem, numbers: [Int], size: Int, prime: Int) -> Bool {
  if numbers.size == size {
    names_bad_number(problem, numbers, prime)
  } else {
    problem is :wrong_size(wanted) and wanted == size
  }
}

// The same as `names_bad_number`, unless the generations are negative, and then it says that.
pub spec fn explains_trip(problem: Problem, row: [Int], generations: Int, prime: Int) -> Bool {
  if generations < 0 {
    problem is :negative_generations
  } else {
    names_bad_number(problem, row, prime)
  }
}

// A width that a caller may ask for. A row that the caller supplies can be wider.
pub spec fn is_width(width: Int) -> Bool { 0 <= width <= 1_000_000 }

// The first thing that's wrong with a clue.
pub spec fn fault_of(puzzle: Puzzle, clue: Clue) -> ClueFault? {
  if clue.generation.value() < 0 { return :negative_generation }
  if clue.position < 0 or clue.position >= puzzle.width { return :position_outside_row }
  if clue.value < 0 or clue.value >= puzzle.rule.prime { return :value_not_a_remainder }
  none
}

// The width and each clue make sense by themselves, though the clues may disagree.
pub spec fn makes_sense(puzzle: Puzzle) -> Bool {
  is_width(puzzle.width) and every clue in puzzle.clues { fault_of(puzzle, clue) is none }
}

// The problem names a bad width, or else the first bad clue and its fault.
pub spec fn explains_puzzle(problem: Problem, puzzle: Puzzle) -> Bool {
  if not is_width(puzzle.width) { return problem == :not_a_width(puzzle.width) }
  problem is :bad_clue(number, fault)
    and 0 <= number < puzzle.clues.size
    and fault_of(puzzle, puzzle.clues[number]) == fault
    and every earlier in 0..number { fault_of(puzzle, puzzle.clues[earlier]) is none }
}

// Primes.

pub spec fn is_prime_number(n: Int) -> Bool {
  opaque

  claim if result { n >= 2 }

  n >= 2 and every divisor in 2..n { n % divisor != 0 }
}

// The Miller-Rabin test, with the first twelve primes as its bases. No composite number below 2^64
// passes it. That's a published result of a computer search (Sorenson and Webster, 2017), which no
// proof here uses.
pub spec fn passes_miller_rabin(n: Int) -> Bool {
  bases = [2, 3, 5, 7, 11, 13, 17, 19, 23, 29, 31, 37]
  bases.has(n)
    or n > 37 and every base in bases { n % base != 0 and is_strong_probable_prime(n, base) }
}

pub spec fn is_strong_probable_prime(n: Int, base: Int) -> Bool {
  opaque

  odd = odd_part(n - 1)
  rem(base.power(odd), n) == 1
    or any k in 0..twos_in(n - 1) { rem(base.power(odd * Int(2).power(k)), n) == n - 1 }
}

// How many times 2 divides the number.
pub spec fn twos_in(n: Int) -> Int {
  decreases n
  claim result >= 0

  if n <= 0 or n % 2 == 1 { 0 } else { 1 + twos_in(n / 2) }
}

pub spec fn odd_part(n: Int) -> Int {
  decreases n
  claim if n > 0 { result > 0 and result * Int(2).power(twos_in(n)) == n }

  if n <= 0 or n % 2 == 1 { n } else { odd_part(n / 2) }
}
