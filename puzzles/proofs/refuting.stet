// A clue whose value breaks its recipe gives a check that refutes the puzzle, and points at it.

import ../../meaning {
  Numbers, agree_without, are_remainders, blank, follows_from_earlier, given_values,
  is_prime_number, is_row, is_start, item_at, needs_each_weighted_clue, passes, points_at, refutes,
  rem, shown_values, shows_first, shows_weighted,
}
import ../../proofs/probes { reading }
import ../../proofs/sums
import ../deductions { Deductions }
import ./clues { obeys, patterns_obey }
import ./levers { picked }
import ./trimming { rival }

// One weight for each clue, with the opposite of the recipe's on the first `count` kept ones.
pub spec fn scattered(known: Deductions, recipe: [Int], count: Int) -> [Int] {
  require 0 <= count <= known.kept.size, is_row(recipe, known.kept.size, known.basis.prime)
  decreases count
  claim is_row(result, known.puzzle.clues.size, known.basis.prime)
  claim every number in 0..result.size {
    result[number] == 0 or any at in 0..count { known.kept[at] == number and recipe[at] != 0 }
  }

  if count == 0 { return blank(known.puzzle.clues.size) }
  weight = if recipe[count - 1] == 0 { 0 } else { known.basis.prime - recipe[count - 1] }
  scattered(known, recipe, count - 1).with_item_at(known.kept[count - 1], weight)
}

proof fn scattering_negates(known: Deductions, recipe: [Int], values: [Int], count: Int) {
  spec prime = known.basis.prime

  require 0 <= count <= known.kept.size, is_row(recipe, known.kept.size, prime)
  decreases count

  spec cells = picked(values, known.kept)
  spec made = reading(recipe[..count], cells, prime)
  claim rem(reading(scattered(known, recipe, count), values, prime) + made, prime) == 0

  if count == 0 { return }

  last = count - 1
  before = scattered(known, recipe, last)
  weight = if recipe[last] == 0 { 0 } else { prime - recipe[last] }
  scattering_negates(known, recipe, values, last)
  prove before[known.kept[last]] == 0
  probes.weight_changes(before, known.kept[last], weight, values, prime)
  sums.next_term(recipe, last, k => item_at(cells, k), prime)
  (a, b) = (reading(before, values, prime), reading(recipe[..last], cells, prime))
  probes.share_moves(a, b, recipe[last], weight, cells[last], prime)
}

// The check against the next clue.
pub spec fn weights_against(known: Deductions, recipe: [Int]) -> [Int] {
  require known.recipes.size < known.puzzle.clues.size,
    is_row(recipe, known.kept.size, known.basis.prime)

  scattered(known, recipe, known.kept.size).with_item_at(known.recipes.size, 1)
}

// Every real pattern obeys the next clue's recipe, and the values that were given don't.
pub spec fn is_broken(known: Deductions, recipe: [Int]) -> Bool {
  (puzzle, number) = (known.puzzle, known.recipes.size)
  number < puzzle.clues.size
    and is_row(recipe, known.kept.size, puzzle.rule.prime)
    and patterns_obey(puzzle, number, recipe, known.kept)
    and not obeys(given_values(puzzle), number, recipe, known.kept, puzzle.rule.prime)
}

proof fn passing_is_obeying(known: Deductions, recipe: [Int], values: [Int]) {
  spec prime = known.basis.prime
  spec number = known.recipes.size

  require is_broken(known, recipe), 0 <= item_at(values, number) < prime

  claim passes(values, weights_against(known, recipe), prime)
    == obeys(values, number, recipe, known.kept, prime)

  others = scattered(known, recipe, known.kept.size)
  scattering_negates(known, recipe, values, known.kept.size)
  probes.weight_changes(others, number, 1, values, prime)
  made = reading(recipe, picked(values, known.kept), prime)
  one_opposite(reading(others, values, prime), made, item_at(values, number), prime)
}

proof fn one_opposite(a: Int, opposite: Int, b: Int, prime: Int) {
  require are_remainders([a, opposite, b], prime), rem(a + opposite, prime) == 0
  claim (rem(a + b, prime) == 0) == (b == opposite)
}

proof fn no_row_shows_the_weighted(known: Deductions, recipe: [Int], row: Numbers) {
  require is_broken(known, recipe), is_start(known.puzzle, row.items)

  spec puzzle = known.puzzle
  spec weights = weights_against(known, recipe)
  spec shown = shown_values(puzzle, row.items)
  claim passes(shown, weights, puzzle.rule.prime)
    and not shows_weighted(puzzle, row.items, weights, none)

  clues.pattern_obeys(puzzle, known.recipes.size, recipe, known.kept, row)
  passing_is_obeying(known, recipe, shown)
  passing_is_obeying(known, recipe, given_values(puzzle))
  if shows_weighted(puzzle, row.items, weights, none) {
    probes.reads_the_same(weights, shown, given_values(puzzle), puzzle.rule.prime)
  }
}

pub proof fn check_refutes(known: Deductions, recipe: [Int]) {
  require is_broken(known, recipe)

  spec puzzle = known.puzzle
  spec weights = weights_against(known, recipe)
  claim refutes(weights, puzzle)

  passing_is_obeying(known, recipe, given_values(puzzle))
  prove every start: List<Int> {
    if is_start(puzzle, start) {
      passes(shown_values(puzzle, start), weights, puzzle.rule.prime)
    }
  } by {
    no_row_shows_the_weighted(known, recipe, Numbers { items: start })
  }
}

pub proof fn check_points_at_clue(known: Deductions, recipe: [Int]) {
  require is_broken(known, recipe)

  spec puzzle = known.puzzle
  spec number = known.recipes.size
  spec weights = weights_against(known, recipe)
  claim points_at(weights, puzzle, number)

  clues.chosen_row_shows_clues(known, blank(known.basis.free.size))
  prove every row: Numbers {
    not shows_weighted(puzzle, row.items, weights, none)
      and not shows_first(puzzle, row.items, number + 1)
  } by {
    if is_start(puzzle, row.items) { no_row_shows_the_weighted(known, recipe, row) }
  }

  prove every at, kept in known.kept { not follows_from_earlier(puzzle, kept) } by {
    trimming.kept_clue_is_needed(known, at)
  }
}

// Without a kept clue that the recipe uses, its cell can have whatever value mends the recipe.
proof fn others_agree(known: Deductions, recipe: [Int], at: Int) {
  spec puzzle = known.puzzle
  spec prime = puzzle.rule.prime

  require is_prime_number(prime), is_broken(known, recipe), 0 <= at < recipe.size, recipe[at] != 0

  spec weights = weights_against(known, recipe)
  claim agree_without(puzzle, weights, known.kept[at])

  (number, given) = (known.recipes.size, picked(given_values(puzzle), known.kept))
  wanted = given_values(puzzle)[number]
  value = probes.cell_for(recipe, given, at, wanted, prime)
  row = rival(known, at, value)
  probes.cell_sets_reading(recipe, given, at, wanted, prime)
  trimming.rival_has_its_values(known, at, value)
  clues.pattern_obeys(puzzle, number, recipe, known.kept, row)
}

pub proof fn check_needs_each_clue(known: Deductions, recipe: [Int]) {
  spec puzzle = known.puzzle

  require is_prime_number(puzzle.rule.prime), is_broken(known, recipe)

  spec weights = weights_against(known, recipe)
  claim needs_each_weighted_clue(weights, puzzle)

  clues.chosen_row_shows_clues(known, blank(known.basis.free.size))
  prove every at, kept in known.kept {
    if recipe[at] != 0 { agree_without(puzzle, weights, kept) }
  } by {
    others_agree(known, recipe, at)
  }
}
