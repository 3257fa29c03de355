// Each index below a family's count gives its own list of choices, and so its own ancestor.
// The same goes for a puzzle's solutions.

import big
import ../ancestry { Family }
import ../meaning { are_remainders, is_prime_number }
import ../solving { Solutions }
import ./choices { Numbers, are_choices, combination }
import ./clues
import ./levers { picked }
import ./rows { plus }

// The number's lowest digits, from the lowest up.
pub spec fn digits_of(number: Int, base: Int, count: Int) -> [Int] {
  require base >= 2, number >= 0
  decreases count
  claim result.size == max(count, 0) and are_remainders(result, base)
  claim if number == 0 {
    every digit in result { digit == 0 }
  }

  if count <= 0 { [] } else { [number % base] + digits_of(number / base, base, count - 1) }
}

spec fn number_of(digits: [Int], base: Int) -> Int {
  decreases digits.size

  if digits.size == 0 { 0 } else { digits[0] + base * number_of(digits[1..], base) }
}

proof fn digits_give_number_back(number: Int, base: Int, count: Int) {
  require base >= 2, count >= 0, 0 <= number < base.power(count)
  decreases count
  claim number_of(digits_of(number, base, count), base) == number

  if count > 0 { digits_give_number_back(number / base, base, count - 1) }
}

proof fn number_gives_digits_back(digits: [Int], base: Int) {
  require base >= 2, are_remainders(digits, base)
  decreases digits.size

  spec number = number_of(digits, base)
  claim 0 <= number < base.power(digits.size) and digits_of(number, base, digits.size) == digits

  if digits.size > 0 { number_gives_digits_back(digits[1..], base) }
}

proof fn chosen_row_is_ancestor(family: Family, chosen: [Int]) {
  claim family.is_ancestor(family.row_for(chosen))

  offset = combination(family.directions(), chosen, family.target.size, family.rule.prime)
  choices.combination_vanishes(
    family.rule,
    family.directions(),
    chosen,
    family.generations.value(),
    family.target.size,
  )
  rows.steps_are_additive(family.rule, family.example, 1, offset, family.generations.value())
}

pub proof fn choices_give_their_own_rows(family: Family, a: [Int], b: [Int]) {
  spec prime = family.rule.prime
  spec directions = family.directions()

  require is_prime_number(prime),
    are_choices(a, directions.size, prime),
    are_choices(b, directions.size, prime)

  claim a == b or family.row_for(a) != family.row_for(b)

  if family.row_for(a) != family.row_for(b) { return }
  width = family.target.size
  (x, y) = (combination(directions, a, width, prime), combination(directions, b, width, prime))
  prove plus(family.example, 1, x, prime) == plus(x, 1, family.example, prime)
  choices.choices_are_unique(directions, a, b, width, prime)
}

proof fn ancestor_has_an_index(family: Family, row: [Int]) {
  spec prime = family.rule.prime
  spec directions = family.directions()
  spec count = prime.power(directions.size)

  require is_prime_number(prime), family.is_ancestor(row)

  claim any index in 0..count { family.row_at(index) == row }

  (gap, steps) =
    (Numbers { items: plus(row, -1, family.example, prime) }, family.generations.value())
  rows.steps_are_additive(family.rule, row, -1, family.example, steps)
  choices.vanishing_row_is_combination(directions, family.rule, steps, gap)
  rows.sum_is_undone(row, -1, family.example, prime)
  prove plus(family.example, 1, gap.items, prime) == row
  prove every chosen: Numbers {
    if are_choices(chosen.items, directions.size, prime)
        and combination(directions, chosen.items, row.size, prime) == gap.items {
      any index in 0..count { family.row_at(index) == row }
    }
  } by {
    number_gives_digits_back(chosen.items, prime)
  }
}

pub proof fn count_is_exact(family: Family) {
  spec prime = family.rule.prime
  spec freedom = family.directions().size

  require is_prime_number(prime)

  claim family.lists_each_row_once(prime.power(freedom))

  prove every index in 0..prime.power(freedom) { family.is_ancestor(family.row_at(index)) } by {
    chosen_row_is_ancestor(family, digits_of(index, prime, freedom))
  }

  prove every index in 0..prime.power(freedom) {
    every earlier in 0..index { family.row_at(earlier) != family.row_at(index) }
  } by {
    digits_give_number_back(index, prime, freedom)
    choices_give_their_own_rows(
      family,
      digits_of(earlier, prime, freedom),
      digits_of(index, prime, freedom),
    )
  }

  prove every row: List<Int> {
    if family.is_ancestor(row) {
      any index in 0..prime.power(freedom) { family.row_at(index) == row }
    }
  } by {
    ancestor_has_an_index(family, row)
  }
}

pub proof fn solutions_are_counted(solutions: Solutions) {
  spec known = solutions.deductions()
  spec prime = known.basis.prime
  spec freedom = known.basis.free.size
  spec count = prime.power(freedom)
  claim solutions.lists_each_row_once(count)

  // A solution's free cells are the digits of its index.
  prove every index in 0..count {
    solutions.is_solution(solutions.row_at(index))
      and number_of(picked(solutions.row_at(index), known.basis.free), prime) == index
  } by {
    clues.chosen_row_shows_clues(known, digits_of(index, prime, freedom))
    digits_give_number_back(index, prime, freedom)
  }

  prove every row: List<Int> {
    if solutions.is_solution(row) {
      any index in 0..count { solutions.row_at(index) == row }
    }
  } by {
    digits = picked(row, known.basis.free)
    clues.free_cells_choose_solution(known, row)
    number_gives_digits_back(digits, prime)
  }
}

pub proof fn powers_agree(base: Int, exponent: Int) {
  require exponent >= 0
  decreases exponent
  claim big.power(base, exponent) == base.power(exponent)

  if exponent > 0 { powers_agree(base, exponent - 1) }
}
