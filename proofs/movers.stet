// A mover turns a row that becomes blank into another that does.

import ../additive { Rule }
import ../meaning { after, are_remainders, blank, cell, leads_to, next }
import ./rows { mix }
import ./sums

// The mover is the rule itself, or else a shift that can't lose a cell that matters.
pub spec fn is_mover(rule: Rule, mover: Rule) -> Bool {
  mover == rule or is_safe_shift(rule, mover, -1) or is_safe_shift(rule, mover, 1)
}

spec fn is_safe_shift(rule: Rule, mover: Rule, offset: Int) -> Bool {
  middle = rule.weights.size / 2
  (offset == -1 and mover.weights == [1, 0, 0] or offset == 1 and mover.weights == [0, 0, 1])
    and mover.prime == rule.prime
    and mover.ends == rule.ends
    and every at, weight in rule.weights {
      rule.ends == :wrapping
        or weight == 0
        or (if offset < 0 { at <= middle } else { at >= middle })
    }
}

proof fn cell_of_shift(rule: Rule, mover: Rule, offset: Int, row: [Int], place: Int) {
  require is_safe_shift(rule, mover, offset), are_remainders(row, rule.prime)
  require rule.ends == :wrapping or (if offset < 0 { place < row.size } else { place >= 0 })
  claim cell(rule, next(mover, row), place) == cell(rule, row, place + offset)

  if 0 <= place < row.size or rule.ends == :wrapping and row.size > 0 {
    rows.cell_of_next(mover, row, place)
    sums.one_term(
      mover.weights,
      1 + offset,
      k => cell(mover, row, place + k - mover.weights.size / 2),
    )
  }
}

proof fn shift_swaps_at(rule: Rule, mover: Rule, offset: Int, row: [Int], place: Int) {
  require is_safe_shift(rule, mover, offset), are_remainders(row, rule.prime), 0 <= place < row.size
  claim next(rule, next(mover, row))[place] == next(mover, next(rule, row))[place]

  (moved, middle, source) = (next(mover, row), rule.weights.size / 2, place + offset)

  // No neighbor that has a weight is the cell that the shift loses.
  prove every k, weight in rule.weights {
    if weight != 0 {
      cell(rule, moved, place + k - middle) == cell(rule, row, source + k - middle)
    }
  }

  sums.equal_items(
    rule.weights,
    k => cell(rule, moved, place + k - middle),
    k => cell(rule, row, source + k - middle),
  )
  cell_of_shift(rule, mover, offset, next(rule, row), place)
  if rule.ends == :wrapping or 0 <= source < row.size { rows.cell_of_next(rule, row, source) }
}

proof fn steps_swap(rule: Rule, mover: Rule, row: [Int], generations: Int) {
  require is_mover(rule, mover), are_remainders(row, rule.prime)
  decreases generations
  claim after(rule, next(mover, row), generations) == next(mover, after(rule, row, generations))

  if generations <= 0 { return }
  steps_swap(rule, mover, row, generations - 1)
  if mover == rule { return }
  (before, offset) =
    (after(rule, row, generations - 1), if is_safe_shift(rule, mover, 1) { 1 } else { -1 })
  (left, right) = (next(rule, next(mover, before)), next(mover, next(rule, before)))
  prove every at in 0..row.size { left[at] == right[at] } by {
    shift_swaps_at(rule, mover, offset, before, at)
  }
}

pub proof fn moves_swap(rule: Rule, mover: Rule, row: [Int], generations: Int, moves: Int) {
  require is_mover(rule, mover), are_remainders(row, rule.prime)
  decreases moves
  claim after(rule, after(mover, row, moves), generations)
    == after(mover, after(rule, row, generations), moves)

  if moves <= 0 { return }
  moves_swap(rule, mover, row, generations, moves - 1)
  steps_swap(rule, mover, after(mover, row, moves - 1), generations)
}

pub proof fn moved_row_vanishes(rule: Rule, mover: Rule, row: [Int], generations: Int, moves: Int) {
  require is_mover(rule, mover), leads_to(rule, row, generations, blank(row.size))
  claim leads_to(rule, after(mover, row, moves), generations, blank(row.size))

  moves_swap(rule, mover, row, generations, moves)
  rows.blank_stays(mover, row.size, moves)
}

pub proof fn mix_vanishes(rule: Rule, mover: Rule, row: [Int], generations: Int, weights: [Int]) {
  require is_mover(rule, mover), leads_to(rule, row, generations, blank(row.size))
  decreases weights.size
  claim leads_to(rule, mix(mover, row, weights), generations, blank(row.size))

  if weights.size == 0 { return }

  last = weights.size - 1
  mix_vanishes(rule, mover, row, generations, weights[..last])
  moved_row_vanishes(rule, mover, row, generations, last)
  rows.steps_are_additive(
    rule,
    mix(mover, row, weights[..last]),
    weights[last],
    after(mover, row, last),
    generations,
  )
}
