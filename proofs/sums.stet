// Lemmas about remainders and weighted sums.

import ../meaning { rem, weighted_sum }

pub proof fn rem_ignores_multiples(a: Int, times: Int, prime: Int) {
  require prime > 0
  claim rem(a + times * prime, prime) == rem(a, prime)
}

pub proof fn rem_of_sum(a: Int, factor: Int, b: Int, prime: Int) {
  require prime > 0
  claim rem(rem(a, prime) + factor * b, prime) == rem(a + factor * b, prime)
  claim rem(a + factor * rem(b, prime), prime) == rem(a + factor * b, prime)
  claim rem(rem(a, prime) + factor * rem(b, prime), prime) == rem(a + factor * b, prime)

  (x, y) = (a.floor_div(prime), b.floor_div(prime))
  rem_ignores_multiples(rem(a, prime) + factor * b, x, prime)
  rem_ignores_multiples(a + factor * rem(b, prime), factor * y, prime)
  rem_ignores_multiples(rem(a, prime) + factor * rem(b, prime), x + factor * y, prime)
}

pub proof fn same_remainder(a: Int, b: Int, prime: Int) {
  require prime > 0
  claim (rem(a - b, prime) == 0) == (rem(a, prime) == rem(b, prime))
}

pub proof fn multiples_add(a: Int, factor: Int, b: Int, prime: Int) {
  require prime > 0, rem(a, prime) == 0, rem(b, prime) == 0
  claim rem(a + factor * b, prime) == 0
}

pub proof fn opposite_cancels(a: Int, ratio: Int, b: Int, prime: Int) {
  require prime > 0, rem(ratio * b, prime) == rem(a, prime)
  claim rem(a - ratio * b, prime) == 0 and rem(a + (prime - ratio) * b, prime) == 0
}

pub proof fn powers_multiply(base: Int, m: Int, n: Int, a: Int, b: Int, prime: Int) {
  require prime > 0, m >= 0, n >= 0
  require rem(a, prime) == rem(base.power(m), prime), rem(b, prime) == rem(base.power(n), prime)
  claim rem(a * b, prime) == rem(base.power(m + n), prime)

  power_of_sum(base, m, n)
  rem_of_sum(0, a, b, prime)
  rem_of_sum(0, a, base.power(n), prime)
  rem_of_sum(0, base.power(n), a, prime)
  rem_of_sum(0, base.power(n), base.power(m), prime)
}

pub proof fn weighted_sum_grows(weights: [Int], count: Int, f: fn(Int) -> Int) {
  require 0 <= count < weights.size
  claim weighted_sum(weights[..count + 1], f)
    == weighted_sum(weights[..count], f) + weights[count] * f(count)
}

pub proof fn same_items(weights: [Int], f: fn(Int) -> Int, g: fn(Int) -> Int, prime: Int) {
  require prime > 0, every at in 0..weights.size { rem(f(at), prime) == rem(g(at), prime) }
  decreases weights.size
  claim rem(weighted_sum(weights, f), prime) == rem(weighted_sum(weights, g), prime)

  if weights.size > 0 {
    last = weights.size - 1
    same_items(weights[..last], f, g, prime)
    weighted_sum_grows(weights, last, f)
    weighted_sum_grows(weights, last, g)
    rem_of_sum(weighted_sum(weights[..last], f), weights[last], f(last), prime)
    rem_of_sum(weighted_sum(weights[..last], g), weights[last], g(last), prime)
  }
}

pub proof fn sum_of_multiples(weights: [Int], f: fn(Int) -> Int, prime: Int) {
  require prime > 0, every at in 0..weights.size { rem(f(at), prime) == 0 }
  claim rem(weighted_sum(weights, f), prime) == 0

  same_items(weights, f, _ => 0, prime)
}

pub proof fn next_term(weights: [Int], count: Int, f: fn(Int) -> Int, prime: Int) {
  require 0 <= count < weights.size, prime > 0
  claim rem(weighted_sum(weights[..count + 1], f), prime)
    == rem(rem(weighted_sum(weights[..count], f), prime) + weights[count] * f(count), prime)

  weighted_sum_grows(weights, count, f)
  rem_of_sum(weighted_sum(weights[..count], f), weights[count], f(count), prime)
}

pub proof fn one_weight_changes(weights: [Int], at: Int, weight: Int, f: fn(Int) -> Int) {
  require 0 <= at < weights.size
  decreases weights.size

  spec changed = weights.with_item_at(at, weight)
  claim weighted_sum(changed, f) == weighted_sum(weights, f) + (weight - weights[at]) * f(at)

  last = weights.size - 1
  weighted_sum_grows(weights, last, f)
  weighted_sum_grows(changed, last, f)
  if at < last { one_weight_changes(weights[..last], at, weight, f) }
}

pub proof fn items_add(weights: [Int], f: fn(Int) -> Int, factor: Int, g: fn(Int) -> Int) {
  decreases weights.size
  claim weighted_sum(weights, at => f(at) + factor * g(at))
    == weighted_sum(weights, f) + factor * weighted_sum(weights, g)

  if weights.size > 0 {
    last = weights.size - 1
    items_add(weights[..last], f, factor, g)
    weighted_sum_grows(weights, last, f)
    weighted_sum_grows(weights, last, g)
    weighted_sum_grows(weights, last, at => f(at) + factor * g(at))
  }
}

pub proof fn zero_terms(weights: [Int], f: fn(Int) -> Int) {
  require every at in 0..weights.size { weights[at] == 0 or f(at) == 0 }
  claim weighted_sum(weights, f) == 0
}

pub proof fn equal_items(weights: [Int], f: fn(Int) -> Int, g: fn(Int) -> Int) {
  require every at in 0..weights.size { weights[at] == 0 or f(at) == g(at) }
  claim weighted_sum(weights, f) == weighted_sum(weights, g)
}

pub proof fn one_term(weights: [Int], at: Int, f: fn(Int) -> Int) {
  require 0 <= at < weights.size, every k in 0..weights.size { k == at or weights[k] == 0 }
  decreases weights.size
  claim weighted_sum(weights, f) == weights[at] * f(at)

  last = weights.size - 1
  weighted_sum_grows(weights, last, f)
  if at == last { zero_terms(weights[..last], f) } else { one_term(weights[..last], at, f) }
}

pub proof fn only_terms_between(weights: [Int], from: Int, to: Int, f: fn(Int) -> Int) {
  require 0 <= from <= to <= weights.size
  require every k in 0..weights.size { from <= k < to or weights[k] == 0 or f(k) == 0 }
  decreases weights.size
  claim weighted_sum(weights, f) == weighted_sum(weights[from..to], k => f(k + from))

  if from == to {
    zero_terms(weights, f)
    return
  }

  last = weights.size - 1
  weighted_sum_grows(weights, last, f)
  only_terms_between(weights[..last], from, min(to, last), f)
  if to > last {
    weighted_sum_grows(weights[from..to], last - from, k => f(k + from))
  }
}

pub proof fn first_term(weights: [Int], f: fn(Int) -> Int) {
  require weights.size > 0, every k in 1..weights.size { f(k) == 0 }
  claim weighted_sum(weights, f) == weights[0] * f(0)

  only_terms_between(weights, 0, 1, f)
}

pub proof fn nested_sums_swap(a: [Int], b: [Int], f: fn(Int, Int) -> Int) {
  decreases a.size
  claim weighted_sum(a, i => weighted_sum(b, j => f(i, j)))
    == weighted_sum(b, j => weighted_sum(a, i => f(i, j)))

  if a.size == 0 { return }

  last = a.size - 1
  (front, weight) = (a[..last], a[last])
  nested_sums_swap(front, b, f)
  items_add(b, j => weighted_sum(front, i => f(i, j)), weight, j => f(last, j))
  prove every j in 0..b.size {
    weighted_sum(a, i => f(i, j)) == weighted_sum(front, i => f(i, j)) + weight * f(last, j)
  } by {
    weighted_sum_grows(a, last, i => f(i, j))
  }

  equal_items(
    b,
    j => weighted_sum(a, i => f(i, j)),
    j => weighted_sum(front, i => f(i, j)) + weight * f(last, j),
  )
}

pub spec fn window_sum(from: Int, count: Int, f: fn(Int) -> Int) -> Int {
  range_list(0, count).sum(k => f(from + k))
}

pub proof fn window_slides_once(from: Int, count: Int, f: fn(Int) -> Int) {
  require count >= 0
  decreases count
  claim window_sum(from + 1, count, f) == window_sum(from, count, f) - f(from) + f(from + count)

  if count > 0 { window_slides_once(from, count - 1, f) }
}

// A window's sum stays the same if each term that leaves equals the one that comes in.
pub proof fn window_slides(from: Int, count: Int, f: fn(Int) -> Int) {
  require count >= 0, every k in min(from, 0)..max(from, 0) { f(k) == f(k + count) }
  decreases max(from, -from)
  claim window_sum(from, count, f) == window_sum(0, count, f)

  if from > 0 {
    window_slides(from - 1, count, f)
    window_slides_once(from - 1, count, f)
  }

  if from < 0 {
    window_slides(from + 1, count, f)
    window_slides_once(from, count, f)
  }
}

pub proof fn regroup_cell(
  a: Int,
  factor: Int,
  b: Int,
  c: Int,
  u: Int,
  v: Int,
  weight: Int,
  prime: Int,
) {
  require prime > 0, rem(weight, prime) == rem(u + factor * v, prime)
  claim rem(rem(a + factor * b, prime) + weight * c, prime)
    == rem(rem(a + u * c, prime) + factor * rem(b + v * c, prime), prime)

  rem_of_sum(a + factor * b, c, weight, prime)
  rem_of_sum(a + factor * b, c, u + factor * v, prime)
  rem_of_sum(a + u * c, factor, b + v * c, prime)
}
