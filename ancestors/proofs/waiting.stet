// A row that ever vanishes does so within as many generations as it has cells. None of its
// generations before then is a combination of the later ones, since those all vanish sooner.

import ../../additive { Rule }
import ../../meaning { Numbers, after, blank, is_prime_number, leads_to }
import ../../proofs/combinations { combination }
import ../../proofs/dimensions { has_nothing_new }
import ../../proofs/rows

proof fn stays_gone(rule: Rule, row: [Int], generations: Int, later: Int) {
  require 0 <= generations <= later, after(rule, row, generations) == blank(row.size)
  claim after(rule, row, later) == blank(row.size)

  rows.blank_stays(rule, row.size, later - generations)
}

// The row's generations, from that one back to the row itself.
spec fn going_back(rule: Rule, row: [Int], last: Int) -> [List<Int>] {
  opaque

  claim result.size == max(last + 1, 0)
    and every at in 0..result.size { result[at] == after(rule, row, last - at) }

  range_list(0, last + 1).map(at => after(rule, row, last - at))
}

proof fn each_generation_is_new(rule: Rule, row: [Int], last: Int, at: Int) {
  spec zeros = blank(row.size)

  require 0 <= at <= last, leads_to(rule, row, last + 1, zeros), after(rule, row, last) != zeros

  claim not has_nothing_new(going_back(rule, row, last), at, rule.prime)

  (later, own) = (going_back(rule, row, last)[..at], after(rule, row, last - at))
  prove every k, generation in later { leads_to(rule, generation, at, zeros) } by {
    rows.steps_add(rule, row, last - k, at)
    stays_gone(rule, row, last + 1, last - k + at)
  }

  rows.steps_add(rule, row, last - at, at)
  prove every chosen: Numbers {
    combination(later, chosen.items, row.size, rule.prime) != own
  } by {
    combinations.combination_vanishes(rule, later, chosen.items, at, row.size)
  }
}

pub proof fn vanishes_within_its_width(rule: Rule, row: [Int], generations: Int) {
  require is_prime_number(rule.prime),
    generations >= 0,
    leads_to(rule, row, generations, blank(row.size))
  decreases generations
  claim leads_to(rule, row, row.size, blank(row.size))

  last = generations - 1
  if generations <= row.size {
    stays_gone(rule, row, generations, row.size)
  } else if after(rule, row, last) == blank(row.size) {
    vanishes_within_its_width(rule, row, last)
  } else {
    prove every at in 0..generations {
      not has_nothing_new(going_back(rule, row, last), at, rule.prime)
    } by {
      each_generation_is_new(rule, row, last, at)
    }

    dimensions.too_many_rows(going_back(rule, row, last), row.size, rule.prime)
  }
}
