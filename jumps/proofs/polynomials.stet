// The polynomial arithmetic as spec functions, and what each operation does to a mix of generations
// that has the polynomial for its weights.

import ../../additive { Rule }
import ../../meaning { after, are_remainders, blank, next, rem }
import ../../proofs/rows { mix, plus }

// The first polynomial plus factor * x^at times the second.
pub spec fn plus_at(a: [Int], at: Int, factor: Int, b: [Int], prime: Int) -> [Int] {
  opaque

  require 0 <= at and at + b.size <= a.size
  claim result.size == a.size
  claim every k in 0..a.size {
    result[k] == if at <= k < at + b.size { rem(a[k] + factor * b[k - at], prime) } else { a[k] }
  }

  a[..at] + plus(a[at..at + b.size], factor, b, prime) + a[at + b.size..]
}

// The product of b and the first `count` terms of a.
pub spec fn partial_product(a: [Int], b: [Int], count: Int, prime: Int) -> [Int] {
  require 0 <= count <= a.size and b.size > 0
  decreases count
  claim result.size == a.size + b.size - 1 and (prime <= 0 or are_remainders(result, prime))

  if count == 0 { return blank(a.size + b.size - 1) }
  plus_at(partial_product(a, b, count - 1, prime), count - 1, a[count - 1], b, prime)
}

pub spec fn times(a: [Int], b: [Int], prime: Int) -> [Int] {
  claim prime <= 0 or are_remainders(result, prime)

  if a.size == 0 or b.size == 0 { [] } else { partial_product(a, b, a.size, prime) }
}

pub spec fn reduced(a: [Int], divisor: [Int], prime: Int) -> [Int] {
  decreases a.size
  claim if are_remainders(a, prime) { are_remainders(result, prime) }

  if a.size < divisor.size or a.size == 0 { return a }
  factor = if a[a.size - 1] == 0 { 0 } else { prime - a[a.size - 1] }
  reduced(plus_at(a, a.size - divisor.size, factor, divisor, prime)[..a.size - 1], divisor, prime)
}

pub spec fn x_to_the(exponent: Int, divisor: [Int], prime: Int) -> [Int] {
  decreases exponent
  claim prime < 2 or are_remainders(result, prime)

  if exponent <= 0 { return [1] }
  half = x_to_the(exponent / 2, divisor, prime)
  square = times(half, half, prime)
  reduced(if exponent % 2 == 1 { times([0, 1], square, prime) } else { square }, divisor, prime)
}

pub proof fn mix_of_sum(
  rule: Rule,
  row: [Int],
  a: [Int],
  at: Int,
  factor: Int,
  b: [Int],
  count: Int,
) {
  require 0 <= at, at + b.size <= a.size, 0 <= count <= a.size
  decreases count

  spec sum = plus_at(a, at, factor, b, rule.prime)
  spec later = after(rule, row, at)
  claim mix(rule, row, sum[..count]) == plus(
    mix(rule, row, a[..count]),
    factor,
    mix(rule, later, b[..min(max(count - at, 0), b.size)]),
    rule.prime,
  )

  if count == 0 { return }
  last = count - 1
  mix_of_sum(rule, row, a, at, factor, b, last)
  (mix_a, mix_b) =
    (mix(rule, row, a[..last]), mix(rule, later, b[..min(max(last - at, 0), b.size)]))
  generation = after(rule, row, last)
  if at <= last < at + b.size {
    rows.steps_add(rule, row, at, last - at)
    rows.regroup(mix_a, factor, mix_b, generation, a[last], b[last - at], sum[last], rule.prime)
  } else {
    rows.regroup(mix_a, factor, mix_b, generation, a[last], 0, sum[last], rule.prime)
    prove plus(mix_b, 0, generation, rule.prime) == mix_b
  }
}

// The top term of a product is only added last.
proof fn top_comes_last(a: [Int], b: [Int], count: Int, prime: Int) {
  require 0 <= count < a.size, b.size > 0
  decreases count
  claim partial_product(a, b, count, prime)[a.size + b.size - 2] == 0

  if count > 0 { top_comes_last(a, b, count - 1, prime) }
}

pub proof fn product_ends_in_one(a: [Int], b: [Int], prime: Int) {
  require prime >= 2, a.last() == 1, b.last() == 1
  claim times(a, b, prime).last() == 1 and times(a, b, prime).size == a.size + b.size - 1

  top_comes_last(a, b, a.size - 1, prime)
}

proof fn mix_of_partial_product(rule: Rule, row: [Int], a: [Int], b: [Int], count: Int) {
  require 0 <= count <= a.size, b.size > 0
  decreases count
  claim mix(rule, row, partial_product(a, b, count, rule.prime))
    == mix(rule, mix(rule, row, b), a[..count])

  if count == 0 {
    rows.mix_of_nothing(rule, row, blank(a.size + b.size - 1))
    return
  }

  last = count - 1
  before = partial_product(a, b, last, rule.prime)
  mix_of_partial_product(rule, row, a, b, last)
  mix_of_sum(rule, row, before, last, a[last], b, before.size)
  rows.future_of_mix(rule, row, b, last)
}

pub proof fn mix_of_product(rule: Rule, row: [Int], a: [Int], b: [Int]) {
  claim mix(rule, row, times(a, b, rule.prime)) == mix(rule, mix(rule, row, b), a)

  if b.size == 0 {
    rows.mix_of_nothing(rule, blank(row.size), a)
  } else {
    mix_of_partial_product(rule, row, a, b, a.size)
  }
}

// Dividing by a polynomial whose mix is blank changes no mix.
proof fn mix_of_reduced(rule: Rule, row: [Int], a: [Int], divisor: [Int]) {
  require divisor.last() == 1, mix(rule, row, divisor) == blank(row.size)
  decreases a.size
  claim mix(rule, row, reduced(a, divisor, rule.prime)) == mix(rule, row, a)

  if a.size < divisor.size { return }
  (at, last) = (a.size - divisor.size, a.size - 1)
  factor = if a[last] == 0 { 0 } else { rule.prime - a[last] }
  sum = plus_at(a, at, factor, divisor, rule.prime)
  mix_of_sum(rule, row, a, at, factor, divisor, a.size)
  rows.future_of_mix(rule, row, divisor, at)
  rows.blank_stays(rule, row.size, at)
  prove sum[last] == 0
  mix_of_reduced(rule, row, sum[..last], divisor)
}

pub proof fn mix_of_power(rule: Rule, row: [Int], exponent: Int, divisor: [Int]) {
  require exponent >= 0, are_remainders(row, rule.prime)
  require divisor.last() == 1, mix(rule, row, divisor) == blank(row.size)
  decreases exponent
  claim mix(rule, row, x_to_the(exponent, divisor, rule.prime)) == after(rule, row, exponent)

  if exponent == 0 { return }

  half = x_to_the(exponent / 2, divisor, rule.prime)
  square = times(half, half, rule.prime)
  mix_of_power(rule, row, exponent / 2, divisor)
  mix_of_product(rule, row, half, half)
  rows.future_of_mix(rule, row, half, exponent / 2)
  rows.steps_add(rule, row, exponent / 2, exponent / 2)
  even = after(rule, row, exponent / 2 * 2)
  if exponent % 2 == 1 {
    prove mix(rule, even, [0, 1]) == next(rule, even)
    mix_of_reduced(rule, row, times([0, 1], square, rule.prime), divisor)
  } else {
    mix_of_reduced(rule, row, square, divisor)
  }
}
