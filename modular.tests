// These include the primes on each side of max_small_prime, and the largest that fits in an Int.
const primes = [2, 3, 65_537, 2_147_483_647, 2_147_483_659, 9_223_372_036_854_775_783]

test "is_prime agrees with trial division" {
  for n in -3..3000 {
    expect is_prime(n)
      == (n >= 2 and List.filled_by(n.isqrt() - 1, i => i + 2).all(d => n % d != 0))
  }
}

test "is_prime isn't fooled by numbers that pass for several witnesses" {
  expect primes.all(is_prime)
  expect not is_prime(each(3_215_031_751, 341_550_071_728_321, 3_825_123_056_546_413_051))
  expect not is_prime(2_147_483_647 * 2_147_483_647) and not is_prime(Int.max_value())
}

test "a quotient undoes a product" (a: Int, b: Int) {
  for prime in primes {
    (x, y) = (a.floor_mod(prime), b.floor_mod(prime - 1) + 1)
    expect quotient(product(x, y, prime), y, prime) == x
    expect (i128(x) + negative(x, prime)) % prime == 0
  }
}

test "add_multiple gives the plain remainders" (pairs: List<(Int, Int)>, any_factor: Int) {
  for prime in primes {
    factor = any_factor.floor_mod(prime)
    before = pairs.map(pair => pair.0.floor_mod(prime))
    items = pairs.map(pair => pair.1.floor_mod(prime))
    var totals = copy before
    add_multiple(edit totals, factor, items, prime)
    for at, total in totals {
      expect total == (before[at] + i128(factor) * items[at]) % prime
    }
  }
}

test "the largest remainders don't overflow" {
  for prime in primes {
    largest = List.filled(9, prime - 1)
    var totals = copy largest
    add_multiple(edit totals, prime - 1, largest, prime)
    expect totals == List.filled(9, 0)
    expect dot(largest, largest, prime) == 9 % prime
  }
}
