// Arithmetic on remainders, for any prime that fits in an Int.

import ./meaning {
  are_remainders, is_prime_number, is_strong_probable_prime, item_at, odd_part, passes_miller_rabin,
  rem, weighted_sum,
}
import ./proofs/primality
import ./proofs/sums

// Up to this prime, the product of two remainders fits in one lane of a vector.
const max_small_prime = (1 << 31) - 1

// No composite number below 2^64 passes the Miller-Rabin test for all of these.
const witnesses = [2, 3, 5, 7, 11, 13, 17, 19, 23, 29, 31, 37]

pub fn negative(a: Int, prime: Int) -> Int {
  proved require 0 <= a < prime

  if a == 0 { 0 } else { prime - a }
}

pub fn product(a: Int, b: Int, prime: Int) -> Int {
  proved require prime > 0
  claim if a >= 0 and b >= 0 { result == rem(a * b, prime) }

  Int(i128(a) * b % prime)
}

// Returns the remainder that gives `a` when it's multiplied by `b`.
pub fn quotient(a: Int, b: Int, prime: Int) -> Int {
  require 0 < b < prime
  claim if a >= 0 {
    0 <= result < prime and rem(result * b, prime) == rem(a, prime)
  }

  inverse = power(b, prime - 2, prime)
  proof {
    if is_prime_number(prime) { primality.fermat(b, prime) }
    sums.powers_multiply(b, prime - 2, 1, inverse, b, prime)
    sums.rem_of_sum(0, b, a * inverse, prime)
    sums.rem_of_sum(0, a, inverse * b, prime)
  }

  // With a wrong quotient, the search would go round forever.
  if product(inverse, b, prime) != 1 { not_really_prime(prime) }
  product(a, inverse, prime)
}

// For what can only happen if a composite number has passed `is_prime`. Each caller has to prove
// that it never gets here with a prime.
pub fn not_really_prime(modulus: Int) -> never {
  proved require not is_prime_number(modulus)

  panic("{modulus} passed the test for primes, but isn't one")
}

fn power(base: Int, exponent: Int, modulus: Int) -> Int {
  proved require base >= 0, exponent >= 0, modulus >= 2
  claim result == rem(base.power(exponent), modulus)

  var total = 1, square = base, left = exponent
  spec var done = 0, stride = 1
  while left > 0 {
    invariant left >= 0 and done >= 0 and stride >= 1 and done + left * stride == exponent
    invariant total == rem(base.power(done), modulus)
    invariant square >= 0 and rem(square, modulus) == rem(base.power(stride), modulus)

    proof {
      sums.powers_multiply(base, done, stride, total, square, modulus)
      sums.powers_multiply(base, stride, stride, square, square, modulus)
    }

    if left % 2 == 1 { total = product(total, square, modulus) }
    square = product(square, square, modulus)
    spec done += stride * (left % 2)
    spec stride *= 2
    left /= 2
  }

  total
}

pub fn is_prime(n: Int) -> Bool {
  claim result == passes_miller_rabin(n)
  claim if is_prime_number(n) { result }
  claim if n < 41 * 41 { result == is_prime_number(n) }

  proof {
    if is_prime_number(n) { primality.prime_passes_all(n) }
    if n < 41 * 41 and passes_miller_rabin(n) { primality.small_number_is_prime(n) }
  }

  if n < 2 { return false }
  if witnesses.any(witness => n % witness == 0) { return witnesses.has(n) }
  witnesses.all(witness => is_probable_prime(n, witness))
}

fn is_probable_prime(n: Int, witness: Int) -> Bool {
  proved require n >= 2, witness >= 0
  claim result == is_strong_probable_prime(n, witness)

  spec odd = odd_part(n - 1)
  twos = u64(n - 1).trailing_zeros()
  proof shift_is_power(twos)
  proof primality.splits_in_one_way(n - 1, (n - 1) >> twos, twos)
  var x = power(witness, (n - 1) >> twos, n)
  if x == 1 { return true }
  for done in 0..twos {
    spec exponent = odd * Int(2).power(done)

    invariant x == rem(witness.power(exponent), n)
    invariant every k in 0..done { rem(witness.power(odd * Int(2).power(k)), n) != n - 1 }

    proof sums.powers_multiply(witness, exponent, exponent, x, x, n)
    if x == n - 1 { return true }
    x = product(x, x, n)
  }

  false
}

// Returns the remainder of the sum of each weight times its item.
pub fn dot(weights: [Int], items: [Int], prime: Int) -> Int {
  require weights.size == items.size
  proved require prime > 0, are_remainders(weights, prime), are_remainders(items, prime)
  claim result == rem(weighted_sum(weights, k => item_at(items, k)), prime)

  var total: i128 = 0
  for at, weight in weights {
    invariant 0 <= total < 1 << 126
    invariant rem(total, prime) == rem(weighted_sum(weights[..at], k => item_at(items, k)), prime)

    proof {
      sums.weighted_sum_grows(weights, at, k => item_at(items, k))
      sums.rem_of_sum(total, weight, items[at], prime)
      sums.rem_of_sum(weighted_sum(weights[..at], k => item_at(items, k)), weight, items[at], prime)
    }

    total += i128(weight) * items[at]

    // Division is slow, so it waits until one more product might overflow.
    if total >= 1 << 126 { total %= prime }
  }

  Int(total % prime)
}

// Adds `factor` times each item to the total at the same position. Nearly all of the package's time
// is spent here.
pub fn add_multiple(edit totals: [Int], factor: Int, items: [Int], prime: Int) {
  require totals.size == items.size, 0 <= factor < prime
  proved require are_remainders(totals, prime), are_remainders(items, prime)
  claim every at in 0..totals.size {
    totals[at] == rem((old totals)[at] + factor * items[at], prime)
  }

  // Sparse patterns owe their speed to this line.
  if factor == 0 { return }
  if prime <= max_small_prime {
    add_small_multiple(edit totals, factor, items, prime)
  } else {
    for at, item in items { totals[at] = Int((totals[at] + i128(factor) * item) % prime) }
  }
}

// This is Shoup's method, which needs no division in the loop. It estimates how many times the
// prime goes into each product, and the estimate is never more than one too low.
simd fn add_small_multiple(edit totals: [Int], factor: Int, items: [Int], prime: Int) {
  require totals.size == items.size, 0 <= factor < prime <= max_small_prime
  proved require are_remainders(totals, prime), are_remainders(items, prime)
  claim every at in 0..totals.size {
    totals[at] == rem((old totals)[at] + factor * items[at], prime)
  }

  (multiplier, modulus, ratio) = (u32(factor), u32(prime), u32((factor << 32) / prime))
  for at in 0..items.size {
    // Nothing here really wraps. The wrapping forms only save an overflow test in each lane.
    (total, item) = (u64(u32.wrap(totals[at])), u64(u32.wrap(items[at])))
    estimate = u64(u32((item * ratio) >> 32))
    sum = Int.wrap(total + item * multiplier -% estimate * modulus)
    smaller = if sum >= prime { sum - prime } else { sum }
    totals[at] = if smaller >= prime { smaller - prime } else { smaller }

    proof {
      estimate_is_close(item, factor, prime)
      sums.rem_ignores_multiples(
        totals[at],
        estimate + Int(sum >= prime) + Int(smaller >= prime),
        prime,
      )
    }
  }
}

proof fn estimate_is_close(item: Int, factor: Int, prime: Int) {
  require 0 <= item < 1 << 32, 0 <= factor < prime

  spec ratio = factor * (1 << 32) / prime
  spec estimate = item * ratio / (1 << 32)
  claim 0 <= item * factor - estimate * prime < 2 * prime

  // Each of the two divisions drops a remainder.
  (first, second) = (factor * (1 << 32) - ratio * prime, item * ratio - estimate * (1 << 32))

  // The error is made of just those, and each costs less than one prime.
  prove (item * factor - estimate * prime) * (1 << 32) == item * first + second * prime
    and 0 <= item * first < prime * (1 << 32)
    and 0 <= second * prime < prime * (1 << 32)
}
