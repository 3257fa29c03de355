// What it takes for the combinations of a family's directions to be each vanishing row just once,
// and for a row to have no ancestor.

import ../../additive { Rule }
import ../../meaning { Numbers, blank, leads_to }
import ../../proofs/combinations {
  are_choices, are_rows, combination, combinations_add, generations_of, is_combination,
}
import ../../proofs/rows { plus }
import ../search { Chain }

// The only combination that's blank is that of no rows at all.
pub spec fn are_independent(directions: [List<Int>], width: Int, prime: Int) -> Bool {
  opaque

  every choices: Numbers {
    if are_choices(choices.items, directions.size, prime)
        and combination(directions, choices.items, width, prime) == blank(width) {
      choices.items == blank(directions.size)
    }
  }
}

// Every row that's blank after that many generations is a combination.
pub spec fn are_complete(
  directions: [List<Int>],
  rule: Rule,
  generations: Int,
  width: Int,
) -> Bool {
  opaque

  every row: Numbers {
    if leads_to(rule, row.items, generations, blank(width)) {
      is_combination(directions, row.items, rule.prime)
    }
  }
}

pub spec fn is_basis(directions: [List<Int>], rule: Rule, generations: Int, width: Int) -> Bool {
  are_rows(directions, width, rule.prime)
    and are_independent(directions, width, rule.prime)
    and are_complete(directions, rule, generations, width)
}

pub spec fn is_unreachable(rule: Rule, target: [Int], generations: Int) -> Bool {
  opaque

  every row: Numbers { not leads_to(rule, row.items, generations, target) }
}

// All of the rows that the chains stand for.
pub spec fn directions_of(mover: Rule, chains: [Chain]) -> [List<Int>] {
  decreases chains.size
  claim result.size == chains.sum(chain => chain.length)

  last = chains.last() else return []
  directions_of(mover, chains[..chains.size - 1]) + generations_of(mover, last.first, last.length)
}

pub proof fn isnt_an_ancestor(rule: Rule, row: Numbers, target: [Int], generations: Int) {
  require is_unreachable(rule, target, generations)
  claim not leads_to(rule, row.items, generations, target)
}

pub proof fn vanishing_row_is_combination(
  directions: [List<Int>],
  rule: Rule,
  generations: Int,
  row: Numbers,
) {
  spec width = row.items.size

  require are_complete(directions, rule, generations, width),
    leads_to(rule, row.items, generations, blank(width))

  claim is_combination(directions, row.items, rule.prime)
}

pub proof fn choices_are_unique(
  directions: [List<Int>],
  a: [Int],
  b: [Int],
  width: Int,
  prime: Int,
) {
  require are_rows(directions, width, prime), are_independent(directions, width, prime)
  require are_choices(a, directions.size, prime), are_choices(b, directions.size, prime)
  require combination(directions, a, width, prime) == combination(directions, b, width, prime)
  claim a == b

  gap = Numbers { items: plus(a, -1, b, prime) }
  combinations_add(directions, a, -1, b, width, prime)
  unfold are_independent(directions, width, prime)
  prove combination(directions, gap.items, width, prime) == blank(width)
  prove gap.items == blank(directions.size)
}
