// A quicker way to jump when the ends wrap.
//
// Every cell of a ring is like every other, so some number of steps is fully described by its
// *pattern*, which is what those steps make of a lone 1 in the first cell. If the number is a power
// of the prime, the pattern has no more nonzero cells than the rule has weights. That's why nested
// triangles appear, and why a jump goes by the digits of its length in that base.

import big
import ./additive { Rule }
import ./stepping

pub fn jump(rule: Rule, row: [Int], generations: big.Nat) -> List<Int> {
  require rule.ends == :wrapping

  seed = List.filled_by(row.size, at => Int(at == 0))
  var current = copy row, pattern = stepping.step(rule, seed), left = copy generations
  while not left.is_zero() {
    (higher, digit) = split_last_digit(left, rule.prime)
    current = stamp_repeatedly(rule, pattern, current, digit)
    if not higher.is_zero() { pattern = stamp_repeatedly(rule, pattern, seed, rule.prime) }
    left = higher
  }

  current
}

fn split_last_digit(number: big.Nat, base: Int) -> (big.Nat, Int) {
  division = number.div_rem(big.Nat.from_u64(u64(base))) else panic("the base isn't 0")
  (division.quotient, Int(division.remainder.to_u64() else panic("a digit is below its base")))
}

// Takes the pattern's steps `times` times over, by repeated squaring.
fn stamp_repeatedly(rule: Rule, pattern: [Int], row: [Int], times: Int) -> List<Int> {
  var current = copy row, doubled = copy pattern, left = times
  while left > 0 {
    if left % 2 == 1 { current = stamp(rule, doubled, current) }
    if left > 1 { doubled = stamp(rule, doubled, doubled) }
    left /= 2
  }

  current
}

// Takes the pattern's steps at once. It costs one pass over the row for each nonzero cell of the
// pattern.
fn stamp(rule: Rule, pattern: [Int], row: [Int]) -> List<Int> {
  var total = List.filled(row.size, 0)
  for at, weight in pattern { stepping.add_neighbors(edit total, weight, row, -at, rule) }
  total
}
