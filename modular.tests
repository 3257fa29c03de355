// These include the primes on each side of max_small_prime, and the largest that fits in an Int.
const primes = [2, 3, 65_537, 2_147_483_647, 2_147_483_659, 9_223_372_036_854_775_783]

test "is_prime agrees with trial division" {
  for n in -3..3000 {
    expect is_prime(n)
      == (n >= 2 and List.filled_by(n.isqrt() - 1, i => i + 2).all(d => n % d != 0))
  }
}

test "is_prime isn't fooled by numbers that pass for several witnesses" {
  expect primes.all(is_prime)
  expect not is_prime(each(3_215_031_751, 341_550_071_728_321, 3_825_123_056_546_413_051))
  expect not is_prime(2_147_483_647 * 2_147_483_647) and not is_prime(Int.max_value())
}

test "is_prime agrees with a sieve beyond where its witnesses find every factor" {
  var has_factor = List.filled(100_000, false)
  for n in 2..has_factor.size {
    expect is_prime(n) == not has_factor[n]
    if not has_factor[n] {
      for multiple in n * n..has_factor.size by n { has_factor[multiple] = true }
    }
  }
}

test "is_prime refuses the smallest number that fools each count of witnesses" {
  expect not is_prime(each(2047, 1_373_653, 25_326_001, 2_152_302_898_747, 3_474_749_660_383))
}

test "is_prime finds just the ten known primes in the last 471 Ints" {
  gaps = List.filled_by(471, at => at + 1).filter(gap => is_prime(Int.max_value() - (gap - 1)))
  expect gaps == [25, 165, 259, 301, 375, 387, 391, 409, 457, 471]
}

test "a quotient undoes a product" (a: Int, b: Int) {
  for prime in primes {
    (x, y) = (a.floor_mod(prime), b.floor_mod(prime - 1) + 1)
    expect quotient(product(x, y, prime), y, prime) == x
    expect (i128(x) + negative(x, prime)) % prime == 0
  }
}

test "add_multiple gives the plain remainders" (pairs: List<(Int, Int)>, any_factor: Int) {
  for prime in primes {
    factor = any_factor.floor_mod(prime)
    before = pairs.map(pair => pair.0.floor_mod(prime))
    items = pairs.map(pair => pair.1.floor_mod(prime))
    var totals = copy before
    add_multiple(edit totals, factor, items, prime)
    for at, total in totals {
      expect total == (before[at] + i128(factor) * items[at]) % prime
    }
  }
}

test "the largest remainders don't overflow" {
  for prime in primes {
    largest = List.filled(9, prime - 1)
    var totals = copy largest
    add_multiple(edit totals, prime - 1, largest, prime)
    expect totals == List.filled(9, 0)
    expect dot(largest, largest, prime) == 9 % prime
  }
}
