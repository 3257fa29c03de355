import random
import ../tests/helpers { any_row }

test product {
  [1, 1], [1, 1], 2    => [1, 0, 1]
  [1, 2], [3, 0, 4], 5 => [3, 1, 4, 3]
  [], [1, 2], 5        => []
}

test "powers of x, divided by x^2 - x - 1, leave Fibonacci numbers" {
  expect power_of_x(big.Nat.from_u64(20), [10_006, 10_006, 1], 10_007) == [4181, 6765]
  expect power_of_x(big.Nat.zero(), [10_006, 10_006, 1], 10_007) == [1]
}

test shortest_recurrence {
  [0, 1, 1, 2, 3, 5, 1, 6], 7 => [6, 6, 1]
  [1, 3, 2, 6], 7             => [4, 1]
  [0, 0, 1, 0, 0, 0], 7       => [0, 0, 0, 1]
  [0, 0, 0], 7                => [1]
}

test "a recurrence is found from twice as many terms as it looks back" (seed: u64) {
  var rng = random.new(seed)
  (prime, order) = ([2, 3, 101][rng.below(3)], rng.below(9))
  weights = any_row(edit rng, order, prime)
  var terms = any_row(edit rng, order, prime)
  for at in 0..40 { terms.push(modular.dot(weights, terms[at..], prime)) }

  found = shortest_recurrence(terms[..2 * order], prime)
  expect found.size <= order + 1 and found.last() == 1
  for at in 0..40 {
    expect modular.dot(found, terms[at..at + found.size], prime) == 0
  }
}
