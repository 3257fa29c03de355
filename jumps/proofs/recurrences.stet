// Why the Berlekamp-Massey algorithm finds a recurrence, and why there's no shorter one.

import ../../meaning { Numbers, blank, is_prime_number, item_at, rem, weighted_sum }
import ../../proofs/primality
import ../../proofs/sums
import ./polynomials { plus_at }

// The weighted sum of the run of terms that begins at `from`.
pub spec fn run_sum(weights: [Int], terms: [Int], from: Int) -> Int {
  weighted_sum(weights, k => item_at(terms, from + k))
}

// The weights give 0 for every run among the first `count` terms.
pub spec fn fits(weights: [Int], terms: [Int], count: Int, prime: Int) -> Bool {
  every from in 0..=count - weights.size { rem(run_sum(weights, terms, from), prime) == 0 }
}

// The first run that the weights get wrong is the one that ends at `count`, and by this much.
pub spec fn fails_at(weights: [Int], terms: [Int], count: Int, error: Int, prime: Int) -> Bool {
  count >= weights.size
    and fits(weights, terms, count - 1, prime)
    and error != 0
    and rem(run_sum(weights, terms, count - weights.size), prime) == error
}

pub spec fn has_top(weights: [Int], prime: Int) -> Bool {
  weights.size > 0 and 0 < weights[weights.size - 1] < prime
}

// Massey's lemma: two recurrences that agree for long enough agree on the next term too.
pub proof fn rival_is_long(
  weights: [Int],
  rival: [Int],
  terms: [Int],
  count: Int,
  error: Int,
  prime: Int,
) {
  require is_prime_number(prime), fails_at(weights, terms, count, error, prime)
  require has_top(rival, prime), fits(rival, terms, count, prime), weights.size > 0
  claim weights.size + rival.size >= count + 2

  (from, last) = (count + 1 - weights.size - rival.size, rival.size - 1)
  if from < 0 { return }
  sums.nested_sums_swap(weights, rival, (k, j) => item_at(terms, from + k + j))
  prove every k in 0..weights.size {
    rem(weighted_sum(rival, j => item_at(terms, from + k + j)), prime) == 0
  } by {
    prove rem(run_sum(rival, terms, from + k), prime) == 0
  }

  prove every j in 0..last {
    rem(weighted_sum(weights, k => item_at(terms, from + k + j)), prime) == 0
  } by {
    prove rem(run_sum(weights, terms, from + j), prime) == 0
  }

  sums.sum_of_multiples(weights, k => weighted_sum(rival, j => item_at(terms, from + k + j)), prime)
  sums.sum_of_multiples(
    rival[..last],
    j => weighted_sum(weights, k => item_at(terms, from + k + j)),
    prime,
  )
  sums.next_term(rival, last, j => weighted_sum(weights, k => item_at(terms, from + k + j)), prime)
  prove weighted_sum(weights, k => item_at(terms, from + k + last))
    == run_sum(weights, terms, count - weights.size)
  primality.product_isnt_zero(rival[last], run_sum(weights, terms, count - weights.size), prime)
}

pub spec fn is_shortest(size: Int, terms: [Int], prime: Int) -> Bool {
  opaque

  every rival: Numbers {
    if has_top(rival.items, prime) and fits(rival.items, terms, terms.size, prime) {
      rival.items.size >= size
    }
  }
}

pub proof fn none_is_shorter(size: Int, terms: [Int], rival: Numbers, prime: Int) {
  require is_shortest(size, terms, prime),
    has_top(rival.items, prime),
    fits(rival.items, terms, terms.size, prime)
  claim rival.items.size >= size
}

pub proof fn failure_sets_the_size(
  weights: [Int],
  terms: [Int],
  count: Int,
  error: Int,
  prime: Int,
) {
  require is_prime_number(prime), weights.size > 0, count <= terms.size
  require count == 0 or fails_at(weights, terms, count, error, prime)

  spec size = count + 2 - weights.size
  claim is_shortest(size, terms, prime)

  prove every rival: Numbers {
    if has_top(rival.items, prime) and fits(rival.items, terms, terms.size, prime) {
      rival.items.size >= size
    }
  } by {
    if count > 0 {
      rival_is_long(weights, rival.items, terms, count, error, prime)
    }
  }
}

proof fn run_of_sum(
  a: [Int],
  at: Int,
  factor: Int,
  b: [Int],
  terms: [Int],
  from: Int,
  count: Int,
  prime: Int,
) {
  require prime > 0, 0 <= at, at + b.size <= a.size, 0 <= count <= a.size
  decreases count

  spec sum = plus_at(a, at, factor, b, prime)
  spec used = min(max(count - at, 0), b.size)
  spec gap = run_sum(a[..count], terms, from)
    + factor * run_sum(b[..used], terms, from + at)
    - run_sum(sum[..count], terms, from)
  claim rem(gap, prime) == 0

  if count == 0 { return }
  last = count - 1
  run_of_sum(a, at, factor, b, terms, from, last, prime)
  sums.weighted_sum_grows(sum, last, k => item_at(terms, from + k))
  if at <= last < at + b.size {
    (exact, term) = (a[last] + factor * b[last - at], item_at(terms, from + last))
    sums.weighted_sum_grows(b, last - at, k => item_at(terms, from + at + k))
    sums.multiples_add(gap - term * (exact - sum[last]), term, exact - sum[last], prime)
  }
}

// The current recurrence, moved up by some zeros, plus a multiple of the previous one.
pub proof fn mending_works(
  current: [Int],
  previous: [Int],
  terms: [Int],
  end: Int,
  previous_end: Int,
  factor: Int,
  prime: Int,
) {
  spec error = rem(run_sum(current, terms, end - current.size), prime)
  spec previous_error = rem(run_sum(previous, terms, previous_end - previous.size), prime)
  spec start = (previous_end - previous.size) - (end - current.size)

  require prime > 0, previous.size <= previous_end < end, current.size <= end
  require fits(current, terms, end - 1, prime), fits(previous, terms, previous_end - 1, prime)
  require rem(error + factor * previous_error, prime) == 0

  spec raised = blank(max(0, -start)) + current
  spec mended = plus_at(raised, max(0, start), factor, previous, prime)
  claim fits(mended, terms, end, prime)

  (zeros, at) = (max(0, -start), max(0, start))
  prove every from in 0..=end - mended.size { rem(run_sum(mended, terms, from), prime) == 0 } by {
    (own, other) = (run_sum(current, terms, from + zeros), run_sum(previous, terms, from + at))
    sums.only_terms_between(raised, zeros, raised.size, k => item_at(terms, from + k))
    prove run_sum(raised, terms, from) == own
    run_of_sum(raised, at, factor, previous, terms, from, raised.size, prime)
    sums.rem_of_sum(own, factor, other, prime)
    sums.same_remainder(own + factor * other, run_sum(mended, terms, from), prime)
  }
}
