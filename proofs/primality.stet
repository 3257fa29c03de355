// What's special about a prime: remainders can be divided, and it passes the Miller-Rabin test.

import ../meaning {
  is_prime_number, is_strong_probable_prime, odd_part, passes_miller_rabin, rem, twos_in,
}
import ./sums

// Euclid's lemma.
proof fn divides_other_factor(a: Int, b: Int, prime: Int) {
  require is_prime_number(prime), 0 < a < prime, rem(a * b, prime) == 0
  decreases a
  claim rem(b, prime) == 0

  if a == 1 { return }
  divides_other_factor(prime % a, b, prime)
}

pub proof fn product_isnt_zero(a: Int, b: Int, prime: Int) {
  require is_prime_number(prime)
  claim (rem(a * b, prime) == 0) == (rem(a, prime) == 0 or rem(b, prime) == 0)

  if rem(a, prime) != 0 and rem(a * b, prime) == 0 { divides_other_factor(rem(a, prime), b, prime) }
}

// Pascal's triangle.
spec fn choose(n: Int, k: Int) -> Int {
  decreases n
  claim if k < 0 or k > n >= 0 { result == 0 }
  claim if k == 0 or k == n >= 0 { result == 1 }

  if n <= 0 { Int(k == 0) } else { choose(n - 1, k - 1) + choose(n - 1, k) }
}

proof fn choose_one_first(n: Int, k: Int) {
  require n >= 1
  decreases n
  claim k * choose(n, k) == n * choose(n - 1, k - 1)

  if n > 1 {
    choose_one_first(n - 1, k)
    choose_one_first(n - 1, k - 1)
  }
}

// The first `count` terms of (a + 1)^n, multiplied out.
spec fn binomial_terms(a: Int, n: Int, count: Int) -> Int {
  decreases count

  if count <= 0 { return 0 }
  binomial_terms(a, n, count - 1) + choose(n, count - 1) * a.power(count - 1)
}

proof fn binomial_terms_grow(a: Int, n: Int, count: Int) {
  require n >= 1
  decreases count
  claim binomial_terms(a, n, count)
    == binomial_terms(a, n - 1, count) + a * binomial_terms(a, n - 1, count - 1)

  if count > 0 { binomial_terms_grow(a, n, count - 1) }
}

proof fn binomial_theorem(a: Int, n: Int) {
  require n >= 0
  decreases n
  claim (a + 1).power(n) == binomial_terms(a, n, n + 1)

  if n > 0 {
    binomial_theorem(a, n - 1)
    binomial_terms_grow(a, n, n + 1)
  }
}

proof fn middle_terms_vanish(a: Int, prime: Int, count: Int) {
  require is_prime_number(prime), 1 <= count <= prime
  decreases count
  claim rem(binomial_terms(a, prime, count) - 1, prime) == 0

  if count == 1 { return }
  k = count - 1
  middle_terms_vanish(a, prime, k)
  choose_one_first(prime, k)
  divides_other_factor(k, choose(prime, k), prime)
}

proof fn power_of_prime_changes_nothing(a: Int, prime: Int) {
  require is_prime_number(prime), a >= 0
  decreases a
  claim rem(a.power(prime) - a, prime) == 0

  if a == 0 { return }
  b = a - 1
  power_of_prime_changes_nothing(b, prime)
  binomial_theorem(b, prime)
  middle_terms_vanish(b, prime, prime)

  // Multiplied out, (b + 1)^prime ends in b^prime, and the terms before that leave 1.
  prove a.power(prime) == binomial_terms(b, prime, prime) + b.power(prime)
}

// Fermat's little theorem.
pub proof fn fermat(a: Int, prime: Int) {
  require is_prime_number(prime), 0 < a < prime
  claim rem(a.power(prime - 1), prime) == 1

  power_of_prime_changes_nothing(a, prime)
  divides_other_factor(a, a.power(prime - 1) - 1, prime)
}

// The only square roots of 1 are 1 and -1, so squaring can't get to 1 by any other way.
proof fn squares_pass_minus_one(base: Int, odd: Int, twos: Int, prime: Int) {
  require is_prime_number(prime), odd >= 0, twos >= 0
  require rem(base.power(odd * Int(2).power(twos)), prime) == 1
  decreases twos
  claim rem(base.power(odd), prime) == 1
    or any k in 0..twos { rem(base.power(odd * Int(2).power(k)), prime) == prime - 1 }

  if twos == 0 { return }
  half = odd * Int(2).power(twos - 1)
  x = base.power(half)
  power_of_sum(base, half, half)
  sums.rem_of_sum(x * x, 1, -1, prime)
  product_isnt_zero(x - 1, x + 1, prime)
  sums.rem_of_sum(x - 1, 1, 1, prime)
  sums.rem_of_sum(x + 1, 1, prime - 1, prime)
  sums.rem_ignores_multiples(x, 1, prime)
  if rem(x, prime) == 1 { squares_pass_minus_one(base, odd, twos - 1, prime) }
}

proof fn prime_passes(base: Int, prime: Int) {
  require is_prime_number(prime), 0 < base < prime
  claim is_strong_probable_prime(prime, base)

  fermat(base, prime)
  squares_pass_minus_one(base, odd_part(prime - 1), twos_in(prime - 1), prime)
}

pub proof fn prime_passes_all(prime: Int) {
  require is_prime_number(prime)
  claim passes_miller_rabin(prime)

  prove every base in 2..prime { is_strong_probable_prime(prime, base) } by {
    prime_passes(base, prime)
  }
}

// A composite number below 41 squared has one of the test's bases as a factor.
pub proof fn small_number_is_prime(n: Int) {
  require n < 41 * 41, passes_miller_rabin(n)
  claim is_prime_number(n)

  prove every divisor in 2..min(n, 41) { n % divisor != 0 }
  prove every divisor in 2..n { n % divisor != 0 } by {
    other = n / divisor
    prove n % other == 0
  }
}

pub proof fn splits_in_one_way(n: Int, odd: Int, twos: Int) {
  require odd > 0, odd % 2 == 1, twos >= 0, n == odd * Int(2).power(twos)
  decreases twos
  claim twos_in(n) == twos and odd_part(n) == odd

  if twos > 0 {
    splits_in_one_way(odd * Int(2).power(twos - 1), odd, twos - 1)
  }
}

// What `b` has to be multiplied by to give `a`.
pub spec fn ratio(a: Int, b: Int, prime: Int) -> Int {
  opaque

  a * b.power(prime - 2)
}

pub proof fn ratio_cancels(a: Int, b: Int, prime: Int) {
  require is_prime_number(prime), 0 < b < prime
  claim rem(a - ratio(a, b, prime) * b, prime) == 0

  fermat(b, prime)
}
