// Shared by the tests and by the programs that try large inputs, which can't import a .tests file.

import additive { Check, Clue, Family, Rule, Solutions }
import big
import random

// A distant generation that fits in an Int.
pub const far = 1_000_000_000_000_000_000

// One that doesn't.
pub fn googol() -> big.Nat { big.Nat.from_u64(10).pow(100) }

// This is `expect` for a program.
pub fn insist(holds: Bool, what: Str) {
  if not holds { panic("{what}") }
}

pub fn any_row(edit rng: random.Rng, width: Int, prime: Int) -> List<Int> {
  List.filled_by(width, _ => rng.below(prime))
}

pub fn family_of(rule: Rule, target: [Int], generations: Int) -> Family {
  :found(family) = rule.ancestors(target, generations) else panic("there should be an ancestor")
  family
}

pub fn solved(rule: Rule, width: Int, clues: [Clue]) -> Solutions {
  :solved(solutions) = rule.solve(width, clues) else panic("there should be a solution")
  solutions
}

pub fn refuted(rule: Rule, width: Int, clues: [Clue]) -> Check {
  :impossible(check) = rule.solve(width, clues) else panic("there should be no solution")
  check
}
