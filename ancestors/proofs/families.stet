// What it takes for the combinations of a family's directions to be each vanishing row just once,
// and for a row to have no ancestor.

import ../../additive
import ../../meaning
import ../../proofs/combinations
import ../../proofs/rows
import ../search

// The only combination that's blank is that of no rows at all.
pub spec fn are_independent(directions: [List<Int>], width: Int, prime: Int) -> Bool {
  opaque

  every choices: meaning.Numbers {
    if combinations.are_choices(choices.items, directions.size, prime)
        and combinations.combination(directions, choices.items, width, prime)
          == meaning.blank(width) {
      choices.items == meaning.blank(directions.size)
    }
  }
}

// Every row that's blank after that many generations is a combination.
pub spec fn are_complete(
  directions: [List<Int>],
  rule: additive.Rule,
  generations: Int,
  width: Int,
) -> Bool {
  opaque

  every row: meaning.Numbers {
    if meaning.leads_to(rule, row.items, generations, meaning.blank(width)) {
      combinations.is_combination(directions, row.items, rule.prime)
    }
  }
}

pub spec fn is_basis(
  directions: [List<Int>],
  rule: additive.Rule,
  generations: Int,
  width: Int,
) -> Bool {
  combinations.are_rows(directions, width, rule.prime)
    and are_independent(directions, width, rule.prime)
    and are_complete(directions, rule, generations, width)
}

pub spec fn is_unreachable(rule: additive.Rule, target: [Int], generations: Int) -> Bool {
  opaque

  every row: meaning.Numbers { not meaning.leads_to(rule, row.items, generations, target) }
}

pub proof fn isnt_an_ancestor(
  rule: additive.Rule,
  row: meaning.Numbers,
  target: [Int],
  generations: Int,
) {
  require is_unreachable(rule, target, generations)
  claim not meaning.leads_to(rule, row.items, generations, target)
}

pub proof fn vanishing_row_is_combination(
  directions: [List<Int>],
  rule: additive.Rule,
  generations: Int,
  row: meaning.Numbers,
) {
  spec width = row.items.size

  require are_complete(directions, rule, generations, width),
    meaning.leads_to(rule, row.items, generations, meaning.blank(width))

  claim combinations.is_combination(directions, row.items, rule.prime)
}

pub proof fn choices_are_unique(
  directions: [List<Int>],
  a: [Int],
  b: [Int],
  width: Int,
  prime: Int,
) {
  require combinations.are_rows(directions, width, prime), are_independent(directions, width, prime)
  require combinations.are_choices(a, directions.size, prime),
    combinations.are_choices(b, directions.size, prime)
  require combinations.combination(directions, a, width, prime)
    == combinations.combination(directions, b, width, prime)
  claim a == b

  gap = meaning.Numbers { items: rows.plus(a, -1, b, prime) }
  combinations.combinations_add(directions, a, -1, b, width, prime)
  unfold are_independent(directions, width, prime)
  prove combinations.combination(directions, gap.items, width, prime) == meaning.blank(width)
  prove gap.items == meaning.blank(directions.size)
}

// All of the rows that the chains stand for.
pub spec fn directions_of(mover: additive.Rule, chains: [search.Chain]) -> [List<Int>] {
  decreases chains.size
  claim result.size == chains.sum(chain => chain.length)

  last = chains.last() else return []
  directions_of(mover, chains[..chains.size - 1])
    + combinations.generations_of(mover, last.first, last.length)
}
