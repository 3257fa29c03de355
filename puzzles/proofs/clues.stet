// A clue's cell is a probe's reading of the starting row, and its recipe makes it from kept clues.

import ../../additive { Rule }
import ../../meaning {
  Numbers, after, are_remainders, cell_of, given_values, is_row, is_start, item_at, makes_sense,
  shown_values, shows, shows_first,
}
import ../../proofs/lists { unit }
import ../../proofs/pairing { picker }
import ../../proofs/probes { reading }
import ../deductions { Deductions }
import ../puzzle { Puzzle }
import ./levers { is_recipe, picked, readings_of, row_with }

pub spec fn probe_of_cell(rule: Rule, width: Int, generation: Int, position: Int) -> [Int] {
  opaque

  claim width < 0 or is_row(result, width, rule.prime)

  after(rule, picker(width, position), generation).reversed()
}

pub proof fn probe_reads_cell(puzzle: Puzzle, row: [Int], generation: Int, position: Int) {
  require is_start(puzzle, row), generation >= 0, 0 <= position < puzzle.width
  claim reading(
    probe_of_cell(puzzle.rule, puzzle.width, generation, position),
    row,
    puzzle.rule.prime,
  ) == cell_of(puzzle, row, generation, position)

  image = after(puzzle.rule, picker(puzzle.width, position), generation)
  pairing.picks_out(puzzle.rule, row, position, generation)
  pairing.weighing_is_mutual(puzzle.rule, row, image)
  pairing.weighing_backward(puzzle.rule, image, row)
}

pub spec fn is_probe_for_clue(puzzle: Puzzle, number: Int, probe: [Int]) -> Bool {
  opaque

  puzzle.clues.get(number) is some(clue)
    and probe == probe_of_cell(puzzle.rule, puzzle.width, clue.generation.value(), clue.position)
}

proof fn probe_reads_clue(puzzle: Puzzle, number: Int, probe: [Int], row: [Int]) {
  require makes_sense(puzzle), is_start(puzzle, row), is_probe_for_clue(puzzle, number, probe)
  claim reading(probe, row, puzzle.rule.prime) == item_at(shown_values(puzzle, row), number)

  clue = puzzle.clues[number]
  probe_reads_cell(puzzle, row, clue.generation.value(), clue.position)
}

pub proof fn pivots_read_kept_clues(known: Deductions, row: [Int]) {
  require is_start(known.puzzle, row)

  spec cells = picked(shown_values(known.puzzle, row), known.kept)
  claim readings_of(known.basis, row) == cells

  prove every at in 0..known.kept.size { readings_of(known.basis, row)[at] == cells[at] } by {
    probe_reads_clue(known.puzzle, known.kept[at], known.basis.pivots[at].probe, row)
  }
}

// In a list of values for the clues, the recipe makes this clue's from those of the kept ones.
pub spec fn obeys(values: [Int], number: Int, recipe: [Int], kept: [Int], prime: Int) -> Bool {
  item_at(values, number) == reading(recipe, picked(values, kept), prime)
}

pub spec fn patterns_obey(puzzle: Puzzle, number: Int, recipe: [Int], kept: [Int]) -> Bool {
  opaque

  every row: Numbers {
    if is_start(puzzle, row.items) {
      obeys(shown_values(puzzle, row.items), number, recipe, kept, puzzle.rule.prime)
    }
  }
}

pub proof fn pattern_obeys(puzzle: Puzzle, number: Int, recipe: [Int], kept: [Int], row: Numbers) {
  require patterns_obey(puzzle, number, recipe, kept), is_start(puzzle, row.items)
  claim obeys(shown_values(puzzle, row.items), number, recipe, kept, puzzle.rule.prime)
}

// Every real pattern obeys the recipe, and so do the values that were given.
pub spec fn explains(puzzle: Puzzle, number: Int, recipe: [Int], kept: [Int]) -> Bool {
  recipe.size <= kept.size
    and patterns_obey(puzzle, number, recipe, kept)
    and obeys(given_values(puzzle), number, recipe, kept, puzzle.rule.prime)
}

pub proof fn recipe_is_obeyed(known: Deductions, number: Int, probe: [Int], recipe: [Int]) {
  spec puzzle = known.puzzle

  require is_probe_for_clue(puzzle, number, probe), is_recipe(known.basis, probe, recipe)

  claim patterns_obey(puzzle, number, recipe, known.kept)

  prove every row: Numbers {
    if is_start(puzzle, row.items) {
      obeys(shown_values(puzzle, row.items), number, recipe, known.kept, puzzle.rule.prime)
    }
  } by {
    levers.recipe_reads(known.basis, probe, recipe, row.items)
    probe_reads_clue(puzzle, number, probe, row.items)
    pivots_read_kept_clues(known, row.items)
  }
}

pub proof fn kept_clue_explains_itself(puzzle: Puzzle, number: Int, kept: [Int]) {
  require makes_sense(puzzle), 0 <= number < puzzle.clues.size

  spec recipe = unit(kept.size)
  spec longer = kept + [number]
  claim explains(puzzle, number, recipe, longer)

  prime = puzzle.rule.prime
  probes.reads_one_cell(recipe, kept.size, picked(given_values(puzzle), longer), prime)
  prove every row: Numbers {
    if is_start(puzzle, row.items) {
      obeys(shown_values(puzzle, row.items), number, recipe, longer, prime)
    }
  } by {
    probes.reads_one_cell(recipe, kept.size, picked(shown_values(puzzle, row.items), longer), prime)
  }
}

pub proof fn clue_stays_explained(
  puzzle: Puzzle,
  number: Int,
  recipe: [Int],
  kept: [Int],
  new: Int,
) {
  require explains(puzzle, number, recipe, kept)

  spec longer = kept + [new]
  claim explains(puzzle, number, recipe, longer)

  (prime, given) = (puzzle.rule.prime, given_values(puzzle))
  probes.reads_the_same(recipe, picked(given, kept), picked(given, longer), prime)
  prove every row: Numbers {
    if is_start(puzzle, row.items) {
      obeys(shown_values(puzzle, row.items), number, recipe, longer, prime)
    }
  } by {
    shown = shown_values(puzzle, row.items)
    probes.reads_the_same(recipe, picked(shown, kept), picked(shown, longer), prime)
  }
}

// A row shows a clue if it shows the kept ones that the clue's recipe uses.
pub proof fn recipe_forces_clue(known: Deductions, number: Int, row: [Int]) {
  spec puzzle = known.puzzle

  require is_start(puzzle, row), 0 <= number < known.recipes.size
  require every at, kept in known.kept {
    item_at(known.recipes[number], at) == 0 or shows(puzzle, row, kept)
  }

  claim shows(puzzle, row, number)

  recipe = known.recipes[number]
  (shown, given) = (shown_values(puzzle, row), given_values(puzzle))
  pattern_obeys(puzzle, number, recipe, known.kept, Numbers { items: row })
  probes.reads_the_same(
    recipe,
    picked(shown, known.kept),
    picked(given, known.kept),
    puzzle.rule.prime,
  )
}

pub spec fn solution_for(known: Deductions, choices: [Int]) -> [Int] {
  row_with(known.basis, picked(given_values(known.puzzle), known.kept), choices)
}

pub proof fn chosen_row_shows_clues(known: Deductions, chosen: [Int]) {
  require is_row(chosen, known.basis.free.size, known.basis.prime)

  spec puzzle = known.puzzle
  spec row = solution_for(known, chosen)
  claim shows_first(puzzle, row, known.recipes.size) and picked(row, known.basis.free) == chosen

  levers.row_has_both(known.basis, picked(given_values(puzzle), known.kept), chosen)
  kept_readings_are_enough(known, row)
}

pub proof fn kept_readings_are_enough(known: Deductions, row: [Int]) {
  spec puzzle = known.puzzle
  spec given = picked(given_values(puzzle), known.kept)

  require is_start(puzzle, row), readings_of(known.basis, row) == given

  claim shows_first(puzzle, row, known.recipes.size)

  pivots_read_kept_clues(known, row)

  // The row shows the kept clues, and the recipes make all of the others from those.
  prove every number in 0..known.recipes.size { shows(puzzle, row, number) } by {
    recipe_forces_clue(known, number, row)
  }
}

pub proof fn solution_has_kept_readings(known: Deductions, row: [Int]) {
  require shows_first(known.puzzle, row, known.recipes.size)
  claim readings_of(known.basis, row) == picked(given_values(known.puzzle), known.kept)

  pivots_read_kept_clues(known, row)
}

pub proof fn free_cells_choose_solution(known: Deductions, row: [Int]) {
  require shows_first(known.puzzle, row, known.recipes.size)

  spec chosen = picked(row, known.basis.free)
  claim are_remainders(chosen, known.basis.prime) and solution_for(known, chosen) == row

  solution_has_kept_readings(known, row)
  levers.row_has_both(known.basis, picked(given_values(known.puzzle), known.kept), chosen)
  levers.rows_are_equal(known.basis, solution_for(known, chosen), row)
}
