// Rows of cells in which each cell becomes a weighted sum of its neighbors, modulo a prime.
//
// A rule's modulus has passed a test for primes that's known to be exact, but isn't proved so here.
// That's why some claims begin with `if is_prime_number(…)`, or allow the panic in
// `modular.not_really_prime`. That's proved never to be given a prime, and a `claim before` says
// that it's only ever given the rule's own modulus. It takes both to rule the panic out.

pub module

import big
import ./ancestors/ancestry
import ./ancestors/proofs/waiting
import ./check
import ./jumps/recurrence
import ./jumps/ring
import ./meaning {
  Steps, after, are_remainders, blank, explains_list, explains_puzzle, explains_trip,
  is_prime_number, is_row, is_width, leads_to, makes_sense, names_bad_number, next,
  passes_miller_rabin, rem,
}
import ./modular
import ./puzzles/basis
import ./puzzles/deductions
import ./puzzles/puzzle
import ./puzzles/solving
import ./stepping

// The widest row that a caller can ask for, so that a mistyped width doesn't use up their memory.
const max_width = 1_000_000

// These inner parts are only named because public claims mention them. They have no public calls.
pub type Pivot = basis.Pivot
pub type Basis = basis.Basis
pub type Puzzle = puzzle.Puzzle
pub type Deductions = deductions.Deductions

// With fixed ends, every cell beyond the row is always 0. With wrapping ends, the row is a ring.
pub type Ends = fixed | wrapping

pub type Ancestry = ancestry.Ancestry
pub type Check = check.Check
pub type Family = ancestry.Family

pub type Clue = puzzle.Clue
pub type ClueFault = puzzle.ClueFault
pub type NotAClue = solving.NotAClue
pub type Solutions = solving.Solutions
pub type Verdict = solving.Verdict

pub type Problem =
  | not_prime(Int)
  | no_middle_weight
  | not_a_remainder(Int)  // This holds the position of the first such number in its list.
  | wrong_size(Int)       // This holds the size that the list should have had.
  | negative_generations
  | not_a_width(Int)
  | bad_clue(Int, ClueFault)  // This holds the number of the first bad clue.

Problem is Shown {
  fn text(self) -> Text {
    match self {
      :not_prime(number) => "{number} isn't a prime"
      :no_middle_weight => "a rule needs an odd number of weights, so pad one side with a 0"
      :not_a_remainder(at) => "the number at position {at} is negative, or isn't below the prime"
      :wrong_size(size) => "the list has to have exactly {size.with_noun("number", "numbers")}"
      :negative_generations => "the number of generations can't be negative"
      :not_a_width(width) => "a row can't have {width} cells"
      :bad_clue(number, fault) => "clue {number} makes no sense: {fault}"
    }
  }
}

// One rule serves rows of every width. Its weights are kept as remainders.
pub type Rule { pub readonly weights: List<Int>, pub readonly prime: Int, pub readonly ends: Ends }
  claim @prime >= 2 and @weights.size % 2 == 1 and are_remainders(@weights, @prime)

// The weights go from left to right, and the middle one is for the cell itself. So [1, 1, 0] adds
// each cell to its left neighbor, which draws Pascal's triangle. A weight can be any Int.
pub fn Rule.new(weights: [Int], prime: Int, ends: Ends) -> Rule fails Problem {
  claim terminates
  claim never panics
  claim fails == (not passes_miller_rabin(prime) or weights.size % 2 == 0)
  claim if fails problem {
    problem == if passes_miller_rabin(prime) { :no_middle_weight } else { :not_prime(prime) }
  }

  // No prime is refused. That no other number is accepted is only proved for small ones.
  claim if is_prime_number(prime) and weights.size % 2 == 1 { succeeds }
  claim if succeeds and prime < 41 * 41 { is_prime_number(prime) }
  claim if succeeds {
    result.prime == prime
      and result.ends == ends
      and result.weights.size == weights.size
      and every at, weight in weights { result.weights[at] == rem(weight, prime) }
  }

  if not modular.is_prime(prime) { fail :not_prime(prime) }
  if weights.size % 2 == 0 { fail :no_middle_weight }
  Rule { weights: weights.map(weight => weight.floor_mod(prime)), prime, ends }
}

internal fn Rule.with_weights(self, weights: [Int]) -> Rule {
  proved require weights.size % 2 == 1 and are_remainders(weights, @prime)

  Rule { ..self, weights }
}

// Returns the next generation.
pub fn Rule.step(self, row: [Int]) -> List<Int> fails Problem {
  claim terminates
  claim never panics
  claim fails == not are_remainders(row, @prime)
  claim if fails problem { names_bad_number(problem, row, @prime) }
  claim if succeeds { result == next(self, row) }

  check_remainders(row, @prime)
  stepping.step(self, row)
}

// Returns the row that `generations` single steps would give.
pub fn Rule.jump(self, row: [Int], generations: Int) -> List<Int> fails Problem {
  claim terminates
  claim never panics except [modular.not_really_prime]
  claim before modular.not_really_prime(modulus) { modulus == @prime }
  claim fails == (generations < 0 or not are_remainders(row, @prime))
  claim if fails problem { explains_trip(problem, row, generations, @prime) }
  claim if succeeds { result == after(self, row, generations) }

  @jump_far(row, to_generations(generations))
}

// The same as `jump`, for a number of generations that may not fit in an Int.
pub fn Rule.jump_far(self, row: [Int], generations: big.Nat) -> List<Int> fails Problem {
  claim terminates
  claim never panics except [modular.not_really_prime]
  claim before modular.not_really_prime(modulus) { modulus == @prime }
  claim fails == not are_remainders(row, @prime)
  claim if fails problem { names_bad_number(problem, row, @prime) }
  claim if succeeds { result == after(self, row, generations.value()) }

  check_remainders(row, @prime)
  @advance(row, generations)
}

// Returns the rows that become the target after exactly that many generations. If there are none,
// it returns a check that shows why.
pub fn Rule.ancestors(self, target: [Int], generations: Int = 1) -> Ancestry fails Problem {
  claim terminates
  claim never panics except [modular.not_really_prime]
  claim before modular.not_really_prime(modulus) { modulus == @prime }
  claim fails == (generations < 0 or not are_remainders(target, @prime))
  claim if fails problem { explains_trip(problem, target, generations, @prime) }
  claim if succeeds { result.answers(self, target, generations) }

  @ancestors_far(target, to_generations(generations))
}

// The same as `ancestors`, for a number of generations that may not fit in an Int.
pub fn Rule.ancestors_far(self, target: [Int], generations: big.Nat) -> Ancestry fails Problem {
  claim terminates
  claim never panics except [modular.not_really_prime]
  claim before modular.not_really_prime(modulus) { modulus == @prime }
  claim fails == not are_remainders(target, @prime)
  claim if fails problem { names_bad_number(problem, target, @prime) }
  claim if succeeds { result.answers(self, target, generations.value()) }

  check_remainders(target, @prime)
  ancestry.find(self, target, generations)
}

// Returns all the rows of that width that ever become blank, including the blank row itself. For
// those that are gone by a certain generation, ask for the blank row's ancestors.
pub fn Rule.vanishing(self, width: Int) -> Family fails Problem {
  claim terminates
  claim never panics except [modular.not_really_prime]
  claim before modular.not_really_prime(modulus) { modulus == @prime }
  claim fails == not is_width(width)
  claim if fails problem { problem == :not_a_width(width) }
  claim if succeeds { result.is_for(self, blank(width), width) }

  // However long it takes, no other row ever vanishes.
  claim every row: List<Int> {
    every wait: Steps {
      if succeeds
          and is_prime_number(@prime)
          and wait.count >= 0
          and leads_to(self, row, wait.count, blank(width)) {
        result.is_ancestor(row)
      }
    }
  } by {
    waiting.vanishes_within_its_width(self, row, wait.count)
  }

  check_width(width)

  // Each generation adds a dimension to the rows that have vanished, until one adds none and so
  // no later one does. There are only `width` dimensions to add.
  match ancestry.find(self, List.filled(width, 0), big.Nat.from_u64(u64(width))) {
    :found(family) => family
    :unreachable(_) => panic("the blank row is its own ancestor")
  }
}

// Returns the starting rows of that width whose patterns show every clue. If there are none, it
// returns a check on the clues' values, which weights the first clue that can't hold along with
// those before it, and the earlier ones that it disagrees with.
pub fn Rule.solve(self, width: Int, clues: [Clue]) -> Verdict fails Problem {
  spec asked = Puzzle { rule: self, width, clues }
  claim terminates
  claim never panics except [modular.not_really_prime]
  claim before modular.not_really_prime(modulus) { modulus == @prime }
  claim fails == not makes_sense(asked)
  claim if fails problem { explains_puzzle(problem, asked) }
  claim if succeeds { result.answers(asked) }

  given = Puzzle { rule: self, width, clues }
  puzzle.validate(given)
  solving.solve(given)
}

// The public calls refuse bad input, so from here inward a function that needs a row of remainders
// says so with a `proved require`, and doesn't hedge its claims. A plain `require` may run, so it's
// only for a quick test, such as of sizes, that can spare the body its guards.
//
// Have a `proved require` call only spec functions. If it calls ordinary code, even
// `Size.largest()`, this package still proves, but an importer's `must not panic` can reject calls
// that never panic, including unrelated ones. test/importers.sh is there to catch that.

internal fn Rule.advance(self, row: [Int], generations: big.Nat) -> List<Int> {
  proved require are_remainders(row, @prime)
  claim result == after(self, row, generations.value())

  match @ends {
    :fixed => recurrence.jump(self, row, generations)
    :wrapping => ring.jump(self, row, generations)
  }
}

internal fn to_generations(count: Int) -> big.Nat fails Problem {
  big.Nat.from_u64(u64.of(count) else fail :negative_generations)
}

internal fn check_width(width: Int) fails Problem {
  if not (0 <= width <= max_width) { fail :not_a_width(width) }
}

internal fn check_list(numbers: [Int], size: Size, prime: Int) fails Problem {
  claim fails == not is_row(numbers, size, prime)
  claim if fails problem { explains_list(problem, numbers, size, prime) }

  if numbers.size != size { fail :wrong_size(size) }
  check_remainders(numbers, prime)
}

internal fn check_remainders(numbers: [Int], prime: Int) fails Problem {
  claim fails == not are_remainders(numbers, prime)
  claim if fails problem { names_bad_number(problem, numbers, prime) }

  if numbers.find_where(n => n < 0 or n >= prime) is some(at) { fail :not_a_remainder(at) }
}
