// Jumps for any rule, which are made by learning a recurrence that the row's generations follow.
//
// Here a polynomial stands for a weighted sum of generations: the coefficient of x^k is the weight
// of the row that's k steps on. If some polynomial's sum is the blank row, then dividing by it
// changes no other polynomial's sum. So x^generations can be replaced by a short remainder.

import big
import random
import ./additive { Rule }
import ./meaning { after, are_remainders, blank }
import ./modular
import ./polynomial
import ./proofs/polynomials
import ./proofs/rows { mix }
import ./stepping

pub fn jump(rule: Rule, row: [Int], generations: big.Nat) -> List<Int> {
  proved require are_remainders(row, rule.prime)
  claim result == after(rule, row, generations.value())

  // Learning the recurrence takes about this many steps, so a shorter trip is quicker without it.
  if generations.to_u64() is some(count) and count <= 4 * row.size {
    var current = copy row
    for done in 0..count {
      invariant current == after(rule, row, done)

      current = stepping.step(rule, current)
    }

    return current
  }

  divisor = learn(rule, row)
  remainder = polynomial.power_of_x(generations, divisor, rule.prime)
  proof polynomials.mix_of_power(rule, row, generations.value(), divisor)
  stepping.sum_of_generations(rule, row, remainder)
}

// Returns the shortest polynomial that ends in 1 and whose sum is the blank row. Its degree is at
// most the row's width. This is Wiedemann's algorithm.
fn learn(rule: Rule, row: [Int]) -> List<Int> {
  proved require are_remainders(row, rule.prime)
  claim are_remainders(result, rule.prime) and mix(rule, row, result) == blank(row.size)

  // Each pass sums up every generation in one number, and finds those numbers' recurrence. That's a
  // factor of the one that's wanted, and usually most of it. Luck only decides how many passes it
  // takes, and never the answer.
  var known: List<Int> = [1], rng = random.new(0)
  loop {
    var rest = stepping.sum_of_generations(rule, row, known)
    if rest.all(cell => cell == 0) { return known }

    probe = List.filled_by(row.size, _ => rng.below(rule.prime))
    var terms = List<Int>()
    for _ in 0..2 * (row.size + 1 - known.size) {
      invariant are_remainders(terms, rule.prime) and are_remainders(rest, rule.prime)

      terms.push(modular.dot(probe, rest, rule.prime))
      rest = stepping.step(rule, rest)
    }

    factor = polynomial.shortest_recurrence(terms, rule.prime)
    known = polynomial.product(factor, known, rule.prime)
  }
}
