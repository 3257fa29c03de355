// Polynomials in x whose coefficients are remainders. Each is a list that starts with the constant.

import big
import ../meaning { are_remainders, blank, is_prime_number, item_at, rem }
import ../modular
import ../proofs/sums
import ./proofs/polynomials { partial_product, plus_at, reduced, times, x_to_the }
import ./proofs/recurrences { fails_at, fits, is_shortest, run_sum }

pub fn product(a: [Int], b: [Int], prime: Int) -> List<Int> {
  proved require are_remainders(a, prime), are_remainders(b, prime)
  claim result == times(a, b, prime)

  if a.is_empty() or b.is_empty() { return [] }
  var total = List.filled(a.size + b.size - 1, 0)
  for at, coefficient in a {
    // The terms of `a` before this one have been multiplied out.
    invariant total == partial_product(a, b, at, prime)

    modular.add_multiple(edit total[at..at + b.size], coefficient, b, prime)
  }

  total
}

// The result is shorter than the divisor, and may end in zeros.
fn remainder(dividend: [Int], divisor: [Int], prime: Int) -> List<Int> {
  require divisor.last() == 1
  proved require are_remainders(dividend, prime), are_remainders(divisor, prime)
  claim result == reduced(dividend, divisor, prime)

  var left = copy dividend
  while left.size >= divisor.size {
    invariant are_remainders(left, prime)
    invariant reduced(left, divisor, prime) == reduced(dividend, divisor, prime)

    factor = modular.negative(left[left.size - 1], prime)
    modular.add_multiple(edit left[left.size - divisor.size..], factor, divisor, prime)
    left.truncate(left.size - 1)
  }

  left
}

// Returns the remainder of x to a power, by repeated squaring.
pub fn power_of_x(exponent: big.Nat, divisor: [Int], prime: Int) -> List<Int> {
  require divisor.last() == 1
  proved require are_remainders(divisor, prime)
  claim result == x_to_the(exponent.value(), divisor, prime)

  var power: List<Int> = [1]
  for bit in reverse 0..exponent.bit_length() {
    invariant power == x_to_the(exponent.value() / big.power(2, bit), divisor, prime)

    power = product(power, power, prime)
    if exponent.has_bit(bit) { power = product([0, 1], power, prime) }
    power = remainder(power, divisor, prime)
  }

  power
}

// Returns the shortest polynomial that ends in 1 and whose coefficients, used as weights, give 0
// for every run of consecutive terms. This is the Berlekamp-Massey algorithm.
pub fn shortest_recurrence(terms: [Int], prime: Int) -> List<Int> {
  proved require prime >= 2, are_remainders(terms, prime)
  claim result.last() == 1
    and are_remainders(result, prime)
    and fits(result, terms, terms.size, prime)
  claim if is_prime_number(prime) { is_shortest(result.size, terms, prime) }

  var current: List<Int> = [1]

  // This is the recurrence from before the last time it grew, with where and by how much it failed.
  var previous: List<Int> = [1], previous_end = 0, previous_error = 1
  for done in 0..terms.size {
    invariant current.last() == 1
      and are_remainders(current, prime)
      and fits(current, terms, done, prime)
    invariant are_remainders(previous, prime) and previous.size > 0 and 0 < previous_error < prime
    invariant 0 <= previous_end <= done and current.size == previous_end - previous.size + 2
    invariant previous_end == 0 or fails_at(previous, terms, previous_end, previous_error, prime)

    end = done + 1
    run = terms[end - current.size..end]
    error = modular.dot(current, run, prime)
    proof sums.equal_items(
      current,
      k => item_at(run, k),
      k => item_at(terms, end - current.size + k),
    )
    prove error == rem(run_sum(current, terms, end - current.size), prime)
    if error == 0 { continue }

    // A multiple of the previous recurrence, lined up with the run that it failed on, cancels the
    // error. If that run begins before this one, the recurrence has to grow.
    start = (previous_end - previous.size) - (end - current.size)
    var mended = List.filled(max(0, -start), 0) + current
    at = max(0, start)
    ratio = modular.quotient(error, previous_error, prime)
    factor = modular.negative(ratio, prime)
    modular.add_multiple(edit mended[at..at + previous.size], factor, previous, prime)
    prove mended == plus_at(blank(max(0, -start)) + current, at, factor, previous, prime)
    proof if previous_end > 0 {
      sums.opposite_cancels(error, ratio, previous_error, prime)
      recurrences.mending_works(current, previous, terms, end, previous_end, factor, prime)
    }

    if start < 0 {
      (previous, previous_end, previous_error) = (current, end, error)
    }

    current = mended
  }

  proof if is_prime_number(prime) {
    recurrences.failure_sets_the_size(previous, terms, previous_end, previous_error, prime)
  }

  current
}
