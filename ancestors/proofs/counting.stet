// Each index below a family's count gives its own list of choices, and so its own ancestor.

import ../../meaning { Numbers, digits_of, is_prime_number }
import ../../proofs/combinations { are_choices, combination }
import ../../proofs/digits { digits_give_number_back, number_gives_digits_back }
import ../../proofs/rows { plus }
import ../ancestry { Family }
import ./families

proof fn chosen_row_is_ancestor(family: Family, chosen: [Int]) {
  claim family.is_ancestor(family.row_for(chosen))

  offset = combination(family.directions(), chosen, family.target.size, family.rule.prime)
  combinations.combination_vanishes(
    family.rule,
    family.directions(),
    chosen,
    family.generations.value(),
    family.target.size,
  )
  rows.steps_are_additive(family.rule, family.example, 1, offset, family.generations.value())
}

pub proof fn choices_give_their_own_rows(family: Family, a: [Int], b: [Int]) {
  spec prime = family.rule.prime
  spec directions = family.directions()

  require is_prime_number(prime),
    are_choices(a, directions.size, prime),
    are_choices(b, directions.size, prime)

  claim a == b or family.row_for(a) != family.row_for(b)

  if family.row_for(a) != family.row_for(b) { return }
  width = family.target.size
  (x, y) = (combination(directions, a, width, prime), combination(directions, b, width, prime))
  prove plus(family.example, 1, x, prime) == plus(x, 1, family.example, prime)
  families.choices_are_unique(directions, a, b, width, prime)
}

proof fn ancestor_has_an_index(family: Family, row: [Int]) {
  spec prime = family.rule.prime
  spec directions = family.directions()
  spec count = prime.power(directions.size)

  require is_prime_number(prime), family.is_ancestor(row)

  claim any index in 0..count { family.row_at(index) == row }

  (gap, steps) =
    (Numbers { items: plus(row, -1, family.example, prime) }, family.generations.value())
  rows.steps_are_additive(family.rule, row, -1, family.example, steps)
  families.vanishing_row_is_combination(directions, family.rule, steps, gap)
  rows.sum_is_undone(row, -1, family.example, prime)
  prove plus(family.example, 1, gap.items, prime) == row
  prove every chosen: Numbers {
    if are_choices(chosen.items, directions.size, prime)
        and combination(directions, chosen.items, row.size, prime) == gap.items {
      any index in 0..count { family.row_at(index) == row }
    }
  } by {
    number_gives_digits_back(chosen.items, prime)
  }
}

pub proof fn count_is_exact(family: Family) {
  spec prime = family.rule.prime
  spec freedom = family.directions().size

  require is_prime_number(prime)

  claim family.lists_each_row_once(prime.power(freedom))

  prove every index in 0..prime.power(freedom) { family.is_ancestor(family.row_at(index)) } by {
    chosen_row_is_ancestor(family, digits_of(index, prime, freedom))
  }

  prove every index in 0..prime.power(freedom) {
    every earlier in 0..index { family.row_at(earlier) != family.row_at(index) }
  } by {
    digits_give_number_back(index, prime, freedom)
    choices_give_their_own_rows(
      family,
      digits_of(earlier, prime, freedom),
      digits_of(index, prime, freedom),
    )
  }

  prove every row: List<Int> {
    if family.is_ancestor(row) {
      any index in 0..prime.power(freedom) { family.row_at(index) == row }
    }
  } by {
    ancestor_has_an_index(family, row)
  }
}
