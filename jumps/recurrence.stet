// Jumps for any rule, which are made by learning a recurrence that the row's generations follow.
//
// Here a polynomial stands for a weighted sum of generations: the coefficient of x^k is the weight
// of the row that's k steps on. If some polynomial's sum is the blank row, then dividing by it
// changes no other polynomial's sum. So x^generations can be replaced by a short remainder.

import big
import random
import ../additive { Rule }
import ../meaning { after, are_remainders, blank, is_prime_number, rem }
import ../modular
import ../proofs/probes { reading }
import ../proofs/rows { mix }
import ../stepping
import ./polynomial
import ./proofs/learning { Pass, readings, repeats_within }
import ./proofs/polynomials
import ./proofs/recurrences

pub fn jump(rule: Rule, row: [Int], generations: big.Nat) -> List<Int> {
  proved require are_remainders(row, rule.prime)
  claim result == after(rule, row, generations.value())

  // Learning the recurrence takes about this many steps, so a shorter trip is quicker without it.
  if generations.to_u64() is some(count) and count <= 4 * row.size {
    var current = copy row
    for done in 0..count {
      invariant current == after(rule, row, done)

      current = stepping.step(rule, current)
    }

    return current
  }

  divisor = learn(rule, row)
  remainder = polynomial.power_of_x(generations, divisor, rule.prime)
  proof polynomials.mix_of_power(rule, row, generations.value(), divisor)
  stepping.sum_of_generations(rule, row, remainder)
}

// Returns the shortest polynomial that ends in 1 and whose sum is the blank row. Its degree is at
// most the row's width. This is Wiedemann's algorithm.
fn learn(rule: Rule, row: [Int]) -> List<Int> {
  proved require are_remainders(row, rule.prime)
  claim terminates
  claim before modular.not_really_prime(modulus) { modulus == rule.prime }
  claim result.last() == 1 and are_remainders(result, rule.prime)
  claim mix(rule, row, result) == blank(row.size)

  // Each pass sums up every generation in one number, and finds those numbers' recurrence. That's a
  // factor of the one that's wanted, and usually most of it. Luck only decides how many passes it
  // takes, and never the answer.
  var known: List<Int> = [1], rng = random.new(0)
  proof if is_prime_number(rule.prime) { learning.repeats_within_its_width(rule, row) }
  loop {
    invariant if is_prime_number(rule.prime) {
      repeats_within(rule, mix(rule, row, known), row.size + 1 - known.size)
    }

    decreases max(row.size + 1 - known.size, 0)

    rest = stepping.sum_of_generations(rule, row, known)
    nonzero = rest.find_where(cell => cell != 0) else return known
    unknown = row.size + 1 - known.size
    proof if is_prime_number(rule.prime) and unknown <= 0 {
      learning.only_blank_repeats_at_once(rule, rest, unknown)
    }

    if unknown <= 0 { modular.not_really_prime(rule.prime) }

    probe = random_probe(rest, nonzero, rule.prime, edit rng)
    terms = read_generations(rule, probe, rest, 2 * unknown)
    factor = polynomial.shortest_recurrence(terms, rule.prime)
    proof {
      // The first term isn't 0, so the factor can't be just 1.
      prove factor.size > 1 or rem(recurrences.run_sum(factor, terms, 0), rule.prime) == 0
      prove factor.size > 1
      polynomials.product_ends_in_one(factor, known, rule.prime)
      polynomials.mix_of_product(rule, row, factor, known)
      if is_prime_number(rule.prime) {
        learning.pass_makes_progress(
          Pass { rule, probe, row: rest, count: 2 * unknown, factor },
          unknown,
        )
      }
    }

    known = polynomial.product(factor, known, rule.prime)
  }
}

// Returns random weights that don't sum the row up as 0, so that no pass can learn nothing.
fn random_probe(row: [Int], nonzero: Int, prime: Int, edit rng: random.Rng) -> List<Int> {
  proved require prime >= 2, are_remainders(row, prime), 0 <= nonzero < row.size, row[nonzero] != 0
  claim result.size == row.size
    and are_remainders(result, prime)
    and reading(result, row, prime) != 0

  var probe = List.filled_by(row.size, _ => rng.below(prime))
  if modular.dot(probe, row, prime) == 0 {
    proof learning.nudge_is_read(probe, row, nonzero, prime)
    probe[nonzero] = (probe[nonzero] + 1) % prime
  }

  probe
}

fn read_generations(rule: Rule, probe: [Int], row: [Int], count: Int) -> List<Int> {
  proved require probe.size == row.size,
    are_remainders(probe, rule.prime),
    are_remainders(row, rule.prime)
  claim result == readings(rule, probe, row, count) and are_remainders(result, rule.prime)

  var terms = List<Int>(), current = copy row
  for done in 0..count {
    invariant terms == readings(rule, probe, row, done) and current == after(rule, row, done)

    terms.push(modular.dot(probe, current, rule.prime))
    current = stepping.step(rule, current)
  }

  terms
}
