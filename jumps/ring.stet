// A quicker way to jump when the ends wrap.
//
// Every cell of a ring is like every other, so some number of steps is fully described by its
// *pattern*, which is what those steps make of a lone 1 in the first cell. If the number is a power
// of the prime, the pattern has no more nonzero cells than the rule has weights. That's why nested
// triangles appear, and why a jump goes by the digits of its length in that base.

import big
import ../additive { Rule }
import ../meaning { Steps, after, are_remainders, cell }
import ../proofs/rows { lone_one }
import ../proofs/sums
import ../stepping
import ./proofs/patterns { pattern_takes_steps, stamped }

pub fn jump(rule: Rule, row: [Int], generations: big.Nat) -> List<Int> {
  proved require rule.ends == :wrapping, are_remainders(row, rule.prime)
  claim result == after(rule, row, generations.value())

  seed = stepping.lone_one(row.size, 0)
  var current = copy row, pattern = stepping.step(rule, seed), left = copy generations
  spec var done = 0, stride = 1
  while not left.is_zero() {
    invariant done >= 0 and stride >= 1 and done + left.value() * stride == generations.value()
    invariant current == after(rule, row, done)
    invariant left.value() == 0 or pattern == after(rule, lone_one(row.size, 0), stride)
    decreases left.value()

    (higher, digit) = split_last_digit(left, rule.prime)
    current = stamp_repeatedly(rule, pattern, current, digit, proof_only(Steps { count: stride }))
    proof rows.steps_add(rule, row, done, stride * digit)
    if not higher.is_zero() {
      pattern =
        stamp_repeatedly(rule, pattern, seed, rule.prime, proof_only(Steps { count: stride }))
    }

    spec done += stride * digit
    spec stride *= rule.prime
    left = higher
  }

  current
}

fn split_last_digit(number: big.Nat, base: Int) -> (big.Nat, Int) {
  claim result.0.value() * base + result.1 == number.value() and result.1 >= 0

  // With a divisor of one word, long division is as quick as any, and it doesn't recurse.
  division = number.long_div_rem(big.Nat.from_u64(u64(base))) else panic("the base isn't 0")
  (division.quotient, Int(division.remainder.to_u64() else panic("a digit is below its base")))
}

// Takes the pattern's steps `times` times over, by repeated squaring. `steps` is how many the
// pattern stands for.
fn stamp_repeatedly(
  rule: Rule,
  pattern: [Int],
  row: [Int],
  times: Int,
  steps: ProofOnly<Steps>,
) -> List<Int> {
  proved require rule.ends == :wrapping, times >= 0, steps.count >= 0
  proved require pattern == after(rule, lone_one(row.size, 0), steps.count)
  proved require are_remainders(row, rule.prime)
  claim result == after(rule, row, steps.count * times)

  var current = copy row, doubled = copy pattern, left = times
  spec var done = 0, stride = steps.count
  while left > 0 {
    invariant left >= 0
      and done >= 0
      and stride >= 0
      and done + left * stride == steps.count * times
    invariant current == after(rule, row, done)
    invariant left == 0 or doubled == after(rule, lone_one(row.size, 0), stride)

    proof {
      pattern_takes_steps(rule, current, stride)
      rows.steps_add(rule, row, done, stride)
      rows.steps_add(rule, lone_one(row.size, 0), stride, stride)
    }

    if left % 2 == 1 { current = stamp(rule, doubled, current) }
    if left > 1 { doubled = stamp(rule, doubled, doubled) }
    spec done += stride * (left % 2)
    spec stride *= 2
    left /= 2
  }

  current
}

// Takes the pattern's steps at once. It costs one pass over the row for each nonzero cell of the
// pattern.
fn stamp(rule: Rule, pattern: [Int], row: [Int]) -> List<Int> {
  proved require are_remainders(pattern, rule.prime), are_remainders(row, rule.prime)
  claim result == stamped(rule, pattern, row)

  var total = List.filled(row.size, 0)
  for at, weight in pattern {
    // The pattern's cells before this one have been stamped.
    invariant total == stamped(rule, pattern[..at], row)

    stepping.add_neighbors(edit total, weight, row, -at, rule)
    prove every place in 0..row.size {
      total[place] == stamped(rule, pattern[..at + 1], row)[place]
    } by {
      sums.next_term(pattern, at, k => cell(rule, row, place - k), rule.prime)
    }
  }

  total
}
