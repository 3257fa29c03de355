// Lemmas that say that steps are additive: the future of a sum of rows is the sum of their futures.

import ../additive { Rule }
import ../meaning { after, are_remainders, blank, cell, item_at, neighborhood_sum, next, rem }
import ./sums

// A row of zeros, apart from a 1 at that place.
pub spec fn lone_one(width: Int, place: Int) -> [Int] {
  opaque

  claim result.size == max(width, 0) and every at in 0..width { result[at] == Int(at == place) }

  range_list(0, width).map(at => Int(at == place))
}

// The first row plus `factor` times the second.
pub spec fn plus(a: [Int], factor: Int, b: [Int], prime: Int) -> [Int] {
  opaque

  claim result.size == a.size
  claim every at in 0..a.size { result[at] == rem(a[at] + factor * item_at(b, at), prime) }

  range_list(0, a.size).map(at => rem(item_at(a, at) + factor * item_at(b, at), prime))
}

// weights[0] times the row, plus weights[1] times its next generation, and so on.
pub spec fn mix(rule: Rule, row: [Int], weights: [Int]) -> [Int] {
  decreases weights.size
  claim result.size == row.size and are_remainders(result, rule.prime)

  if weights.size == 0 { return blank(row.size) }
  last = weights.size - 1
  plus(mix(rule, row, weights[..last]), weights[last], after(rule, row, last), rule.prime)
}

pub proof fn cancels_itself(row: [Int], prime: Int) {
  require prime > 0
  claim plus(row, prime - 1, row, prime) == blank(row.size)
}

pub proof fn sum_is_undone(a: [Int], factor: Int, b: [Int], prime: Int) {
  require prime > 0, are_remainders(a, prime)

  spec undone = plus(plus(a, factor, b, prime), -factor, b, prime)
  claim undone == a
}

pub proof fn sums_regroup(a: [Int], b: [Int], c: [Int], prime: Int) {
  require prime > 0, a.size == b.size == c.size

  spec left = plus(plus(a, 1, b, prime), 1, c, prime)
  spec right = plus(a, 1, plus(b, 1, c, prime), prime)
  claim left == right

  prove every at in 0..a.size { left[at] == right[at] } by {
    sums.rem_of_sum(a[at] + b[at], 1, c[at], prime)
    sums.rem_of_sum(a[at], 1, b[at] + c[at], prime)
  }
}

pub proof fn steps_add(rule: Rule, row: [Int], first: Int, second: Int) {
  require first >= 0, second >= 0
  decreases second
  claim after(rule, after(rule, row, first), second) == after(rule, row, first + second)

  if second > 0 { steps_add(rule, row, first, second - 1) }
}

pub proof fn blank_stays(rule: Rule, width: Int, generations: Int) {
  require width >= 0
  decreases generations
  claim after(rule, blank(width), generations) == blank(width)

  if generations > 0 { blank_stays(rule, width, generations - 1) }
}

proof fn next_is_additive_at(rule: Rule, a: [Int], factor: Int, b: [Int], place: Int) {
  require a.size == b.size

  spec prime = rule.prime
  claim rem(neighborhood_sum(rule, plus(a, factor, b, prime), place), prime) == rem(
    rem(neighborhood_sum(rule, a, place), prime)
      + factor * rem(neighborhood_sum(rule, b, place), prime),
    prime,
  )

  (start, sum) = (place - rule.weights.size / 2, plus(a, factor, b, prime))
  sums.same_items(
    rule.weights,
    k => cell(rule, sum, start + k),
    k => cell(rule, a, start + k) + factor * cell(rule, b, start + k),
    prime,
  )
  sums.items_add(rule.weights, k => cell(rule, a, start + k), factor, k => cell(rule, b, start + k))
  sums.rem_of_sum(neighborhood_sum(rule, a, place), factor, neighborhood_sum(rule, b, place), prime)
}

pub proof fn steps_are_additive(rule: Rule, a: [Int], factor: Int, b: [Int], generations: Int) {
  require a.size == b.size
  decreases generations
  claim after(rule, plus(a, factor, b, rule.prime), generations)
    == plus(after(rule, a, generations), factor, after(rule, b, generations), rule.prime)

  if generations > 0 {
    steps_are_additive(rule, a, factor, b, generations - 1)
    (x, y) = (after(rule, a, generations - 1), after(rule, b, generations - 1))
    (left, right) = (
      next(rule, plus(x, factor, y, rule.prime)),
      plus(next(rule, x), factor, next(rule, y), rule.prime),
    )
    prove every at in 0..a.size { left[at] == right[at] } by {
      next_is_additive_at(rule, x, factor, y, at)
    }
  }
}

pub proof fn future_of_mix(rule: Rule, row: [Int], weights: [Int], generations: Int) {
  require generations >= 0
  decreases weights.size
  claim after(rule, mix(rule, row, weights), generations)
    == mix(rule, after(rule, row, generations), weights)

  if weights.size == 0 {
    blank_stays(rule, row.size, generations)
    return
  }

  last = weights.size - 1
  future_of_mix(rule, row, weights[..last], generations)
  steps_are_additive(
    rule,
    mix(rule, row, weights[..last]),
    weights[last],
    after(rule, row, last),
    generations,
  )
  steps_add(rule, row, last, generations)
}

pub proof fn mix_of_nothing(rule: Rule, row: [Int], weights: [Int]) {
  require row == blank(row.size) or weights == blank(weights.size)
  decreases weights.size
  claim mix(rule, row, weights) == blank(row.size)

  if weights.size > 0 {
    last = weights.size - 1
    mix_of_nothing(rule, row, weights[..last])
    blank_stays(rule, row.size, last)
  }
}

pub proof fn cell_of_next(rule: Rule, row: [Int], place: Int) {
  require 0 <= place < row.size or rule.ends == :wrapping and row.size > 0
  claim cell(rule, next(rule, row), place) == rem(neighborhood_sum(rule, row, place), rule.prime)

  if 0 <= place < row.size { return }
  (inside, middle) = (rem(place, row.size), rule.weights.size / 2)
  prove every k in 0..rule.weights.size {
    cell(rule, row, inside + k - middle) == cell(rule, row, place + k - middle)
  } by {
    sums.rem_of_sum(place, 1, k - middle, row.size)
  }

  sums.equal_items(
    rule.weights,
    k => cell(rule, row, inside + k - middle),
    k => cell(rule, row, place + k - middle),
  )
}

pub proof fn regroup(
  a: [Int],
  factor: Int,
  b: [Int],
  c: [Int],
  u: Int,
  v: Int,
  weight: Int,
  prime: Int,
) {
  require a.size == b.size == c.size, prime > 0, rem(weight, prime) == rem(u + factor * v, prime)

  spec left = plus(plus(a, factor, b, prime), weight, c, prime)
  spec right = plus(plus(a, u, c, prime), factor, plus(b, v, c, prime), prime)
  claim left == right

  prove every at in 0..a.size { left[at] == right[at] } by {
    sums.regroup_cell(a[at], factor, b[at], c[at], u, v, weight, prime)
  }
}
