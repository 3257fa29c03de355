// A row that ever vanishes does so within as many generations as it has cells. In each generation
// in which some row vanishes, there's a new length that a vanished row can have.

import ../additive { Rule }
import ../meaning { after, blank, is_prime_number, leads_to }
import ./choices { Numbers }
import ./lists { cancelling_factor, length }
import ./rows { plus }

spec fn is_gone_by(rule: Rule, row: [Int], generations: Int) -> Bool {
  leads_to(rule, row, generations, blank(row.size))
}

spec fn is_length_gone(rule: Rule, width: Int, generations: Int, size: Int) -> Bool {
  opaque

  any row: Numbers {
    row.items.size == width
      and length(row.items) == size
      and is_gone_by(rule, row.items, generations)
  }
}

// How many of the lengths from 1 to `size` belong to a row that's gone by then.
spec fn lengths_gone(rule: Rule, width: Int, generations: Int, size: Int) -> Int {
  decreases size
  claim 0 <= result <= max(size, 0)

  if size <= 0 { return 0 }
  lengths_gone(rule, width, generations, size - 1)
    + Int(is_length_gone(rule, width, generations, size))
}

proof fn length_is_gone(rule: Rule, row: Numbers, generations: Int) {
  require is_gone_by(rule, row.items, generations)
  claim is_length_gone(rule, row.items.size, generations, length(row.items))

  unfold is_length_gone(rule, row.items.size, generations, length(row.items))
}

proof fn stays_gone(rule: Rule, row: [Int], generations: Int, later: Int) {
  require 0 <= generations <= later, after(rule, row, generations) == blank(row.size)
  claim after(rule, row, later) == blank(row.size)

  rows.steps_add(rule, row, generations, later - generations)
  rows.blank_stays(rule, row.size, later - generations)
}

proof fn lengths_stay_gone(rule: Rule, width: Int, generations: Int, size: Int, new: Int) {
  require generations >= 0, new > 0
  require is_length_gone(rule, width, generations + 1, new),
    not is_length_gone(rule, width, generations, new)
  decreases size
  claim lengths_gone(rule, width, generations + 1, size)
    >= lengths_gone(rule, width, generations, size) + Int(new <= size)

  if size <= 0 { return }
  lengths_stay_gone(rule, width, generations, size - 1, new)
  unfold is_length_gone(rule, width, generations, size)
  prove every row: Numbers {
    if row.items.size == width
        and length(row.items) == size
        and is_gone_by(rule, row.items, generations) {
      is_length_gone(rule, width, generations + 1, size)
    }
  } by {
    stays_gone(rule, row.items, generations, generations + 1)
    length_is_gone(rule, row, generations + 1)
  }
}

// If its length isn't new, a row that went earlier can shorten it, without changing when it goes.
proof fn vanishing_adds_a_length(rule: Rule, row: [Int], generations: Int) {
  spec width = row.size

  require is_prime_number(rule.prime), generations >= 0
  require is_gone_by(rule, row, generations + 1), not is_gone_by(rule, row, generations)
  decreases length(row)

  spec has_grown = lengths_gone(rule, width, generations + 1, width)
    > lengths_gone(rule, width, generations, width)
  claim has_grown

  rows.blank_stays(rule, width, generations)
  prove length(row) > 0 or row == blank(width)
  length_is_gone(rule, Numbers { items: row }, generations + 1)
  if not is_length_gone(rule, width, generations, length(row)) {
    lengths_stay_gone(rule, width, generations, width, length(row))
    return
  }

  unfold is_length_gone(rule, width, generations, length(row))
  prove every other: Numbers {
    if other.items.size == width
        and length(other.items) == length(row)
        and is_gone_by(rule, other.items, generations) {
      has_grown
    }
  } by {
    factor = cancelling_factor(row, other.items, rule.prime)
    shorter = plus(row, factor, other.items, rule.prime)
    lists.ends_cancel(row, other.items, rule.prime)
    rows.steps_are_additive(rule, row, factor, other.items, generations)
    prove after(rule, shorter, generations) == after(rule, row, generations)
    vanishing_adds_a_length(rule, shorter, generations)
  }
}

proof fn late_row_takes_lengths(rule: Rule, row: [Int], generations: Int) {
  require is_prime_number(rule.prime), generations >= 0
  require is_gone_by(rule, row, generations + 1), not is_gone_by(rule, row, generations)
  decreases generations
  claim lengths_gone(rule, row.size, generations + 1, row.size) > generations

  vanishing_adds_a_length(rule, row, generations)
  if generations > 0 {
    rows.steps_add(rule, row, 1, generations)
    rows.steps_add(rule, row, 1, generations - 1)
    late_row_takes_lengths(rule, after(rule, row, 1), generations - 1)
  }
}

pub proof fn vanishes_within_its_width(rule: Rule, row: [Int], generations: Int) {
  require is_prime_number(rule.prime),
    generations >= 0,
    leads_to(rule, row, generations, blank(row.size))
  decreases generations
  claim leads_to(rule, row, row.size, blank(row.size))

  if generations <= row.size {
    stays_gone(rule, row, generations, row.size)
  } else if is_gone_by(rule, row, generations - 1) {
    vanishes_within_its_width(rule, row, generations - 1)
  } else {
    late_row_takes_lengths(rule, row, generations - 1)
  }
}
