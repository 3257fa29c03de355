// When one row is weighed against another that's read backward, it makes no difference which of
// the two takes a step. Jumps on a ring rest on that, and so do the checks for unreachable rows
// and the probes of a puzzle's cells.

import ../additive { Rule }
import ../meaning {
  after, are_remainders, blank, cell, item_at, neighborhood_sum, next, passes, rem, weighted_sum,
}
import ./rows { lone_one, plus }
import ./sums

// Row `b` is read backward from `place`.
pub spec fn pairing(rule: Rule, a: [Int], b: [Int], place: Int) -> Int {
  weighted_sum(a, k => cell(rule, b, place - k))
}

// Between fixed ends, the two rows have to line up exactly.
pub spec fn lines_up(rule: Rule, a: [Int], b: [Int], place: Int) -> Bool {
  a.size == b.size and (rule.ends == :wrapping or place == a.size - 1)
}

spec fn backward(rule: Rule, row: [Int], place: Int) -> [Int] {
  opaque

  claim result.size == row.size
    and every k in 0..row.size { result[k] == cell(rule, row, place - k) }

  range_list(0, row.size).map(k => cell(rule, row, place - k))
}

proof fn shift_moves_across(rule: Rule, a: [Int], b: [Int], place: Int, offset: Int) {
  require lines_up(rule, a, b, place)
  claim weighted_sum(backward(rule, b, place), k => cell(rule, a, k + offset))
    == pairing(rule, a, b, place + offset)

  (width, far) = (a.size, place + offset)
  prove every k in min(offset, 0)..max(offset, 0) {
    cell(rule, a, k) * cell(rule, b, far - k)
      == cell(rule, a, k + width) * cell(rule, b, far - (k + width))
  } by {
    if rule.ends == :wrapping and width > 0 {
      sums.rem_ignores_multiples(k, 1, width)
      sums.rem_ignores_multiples(far - k, -1, width)
    }
  }

  sums.window_slides(offset, width, k => cell(rule, a, k) * cell(rule, b, far - k))

  // The claim's left side is the window once it has slid.
  prove weighted_sum(backward(rule, b, place), k => cell(rule, a, k + offset))
    == sums.window_sum(offset, width, k => cell(rule, a, k) * cell(rule, b, far - k))

  // Its right side is the window where it began.
  prove pairing(rule, a, b, far)
    == sums.window_sum(0, width, k => cell(rule, a, k) * cell(rule, b, far - k))
}

// Weighing some cells of the next generation is the same as weighing each shift of this one.
proof fn weigh_next(rule: Rule, weights: [Int], row: [Int], from: Int, direction: Int) {
  require every k in 0..weights.size {
    0 <= from + direction * k < row.size or rule.ends == :wrapping and row.size > 0
  }

  spec middle = rule.weights.size / 2
  claim rem(
    weighted_sum(weights, k => cell(rule, next(rule, row), from + direction * k)),
    rule.prime,
  )
    == rem(
      weighted_sum(
        rule.weights,
        d => weighted_sum(weights, k => cell(rule, row, from + direction * k + d - middle)),
      ),
      rule.prime,
    )

  prove every k in 0..weights.size {
    cell(rule, next(rule, row), from + direction * k)
      == rem(neighborhood_sum(rule, row, from + direction * k), rule.prime)
  } by {
    rows.cell_of_next(rule, row, from + direction * k)
  }

  sums.same_items(
    weights,
    k => cell(rule, next(rule, row), from + direction * k),
    k => neighborhood_sum(rule, row, from + direction * k),
    rule.prime,
  )
  sums.nested_sums_swap(
    weights,
    rule.weights,
    (k, d) => cell(rule, row, from + direction * k + d - middle),
  )
}

proof fn step_moves_across(rule: Rule, a: [Int], b: [Int], place: Int) {
  require lines_up(rule, a, b, place)
  claim rem(pairing(rule, next(rule, a), b, place), rule.prime)
    == rem(pairing(rule, a, next(rule, b), place), rule.prime)

  (weights, middle) = (backward(rule, b, place), rule.weights.size / 2)
  prove pairing(rule, next(rule, a), b, place)
    == weighted_sum(weights, k => cell(rule, next(rule, a), k))
  weigh_next(rule, weights, a, 0, 1)
  weigh_next(rule, a, b, place, -1)
  prove every d in 0..rule.weights.size {
    weighted_sum(weights, k => cell(rule, a, k + d - middle))
      == weighted_sum(a, k => cell(rule, b, place - k + d - middle))
  } by {
    shift_moves_across(rule, a, b, place, d - middle)
  }

  sums.equal_items(
    rule.weights,
    d => weighted_sum(weights, k => cell(rule, a, k + d - middle)),
    d => weighted_sum(a, k => cell(rule, b, place - k + d - middle)),
  )
}

pub proof fn steps_move_across(rule: Rule, a: [Int], b: [Int], place: Int, generations: Int) {
  require lines_up(rule, a, b, place), generations >= 0
  decreases generations
  claim rem(pairing(rule, after(rule, a, generations), b, place), rule.prime)
    == rem(pairing(rule, a, after(rule, b, generations), place), rule.prime)

  if generations > 0 {
    step_moves_across(rule, after(rule, a, generations - 1), b, place)
    steps_move_across(rule, a, next(rule, b), place, generations - 1)
    rows.steps_add(rule, b, 1, generations - 1)
  }
}

proof fn mirrored_terms(count: Int, width: Int, f: fn(Int) -> Int) {
  require count >= 0
  decreases count
  claim range_list(0, count).sum(k => f(width - 1 - k)) == sums.window_sum(width - count, count, f)

  if count > 0 {
    mirrored_terms(count - 1, width, f)
    sums.window_slides_once(width - count, count - 1, f)
  }
}

// A row that becomes blank, read backward, is a check that every reachable row passes.
pub proof fn reachable_row_passes(rule: Rule, row: [Int], start: [Int], generations: Int) {
  require generations >= 0, start.size == row.size, after(rule, row, generations) == blank(row.size)

  spec reached = after(rule, start, generations)
  claim passes(reached, row.reversed(), rule.prime)

  last = row.size - 1
  steps_move_across(rule, row, start, last, generations)
  sums.zero_terms(blank(row.size), k => cell(rule, start, last - k))
  weighing_backward(rule, row, reached)
}

pub proof fn weighing_backward(rule: Rule, a: [Int], b: [Int]) {
  require a.size == b.size

  spec weights = a.reversed()
  claim weighted_sum(weights, at => item_at(b, at)) == pairing(rule, a, b, a.size - 1)

  (last, places) = (a.size - 1, range_list(0, a.size))
  mirrored_terms(a.size, a.size, k => item_at(a, k) * item_at(b, last - k))
  prove pairing(rule, a, b, last)
    == sums.window_sum(0, a.size, k => item_at(a, k) * item_at(b, last - k))
  prove every k in 0..a.size { weights[k] == item_at(a, last - k) }
  prove weighted_sum(weights, at => item_at(b, at))
    == places.sum(k => item_at(a, last - k) * item_at(b, k))
}

// The remainder that's left by weighing the row against the other, read backward.
pub spec fn weighed(rule: Rule, a: [Int], b: [Int]) -> Int {
  opaque

  claim 0 <= result < rule.prime

  rem(pairing(rule, a, b, a.size - 1), rule.prime)
}

pub proof fn weighing_is_mutual(rule: Rule, a: [Int], b: [Int]) {
  require a.size == b.size
  claim weighed(rule, a, b) == weighed(rule, b, a)

  weighing_backward(rule, a, b)
  prove weighted_sum(a.reversed(), at => item_at(b, at)) == pairing(rule, b, a, a.size - 1)
}

pub proof fn weighing_adds(rule: Rule, a: [Int], x: [Int], factor: Int, y: [Int]) {
  require a.size == x.size == y.size

  spec prime = rule.prime
  spec sum = plus(x, factor, y, prime)
  claim weighed(rule, a, sum) == rem(weighed(rule, a, x) + factor * weighed(rule, a, y), prime)
  claim weighed(rule, sum, a) == rem(weighed(rule, x, a) + factor * weighed(rule, y, a), prime)

  last = a.size - 1
  sums.same_items(
    a,
    k => cell(rule, sum, last - k),
    k => cell(rule, x, last - k) + factor * cell(rule, y, last - k),
    prime,
  )
  sums.items_add(a, k => cell(rule, x, last - k), factor, k => cell(rule, y, last - k))
  sums.rem_of_sum(pairing(rule, a, x, last), factor, pairing(rule, a, y, last), prime)
  weighing_is_mutual(rule, a, sum)
}

// The row that picks out cell `at` of whatever it's weighed against.
pub spec fn picker(width: Int, at: Int) -> [Int] { lone_one(width, width - 1 - at) }

pub proof fn picks_out(rule: Rule, row: [Int], at: Int, generations: Int) {
  require 0 <= at < row.size, are_remainders(row, rule.prime), generations >= 0

  spec image = after(rule, picker(row.size, at), generations)
  claim weighed(rule, row, image) == after(rule, row, generations)[at]

  (last, future) = (row.size - 1, after(rule, row, generations))
  weighing_is_mutual(rule, row, image)
  steps_move_across(rule, picker(row.size, at), row, last, generations)
  sums.one_term(picker(row.size, at), last - at, k => cell(rule, future, last - k))
}
