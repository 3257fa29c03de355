// The clues can be trimmed in any order from their recipes alone. A full recipe is a probe that
// reads its clue's cell from the kept clues' cells, and those can have any values at all.

import ../../meaning {
  Numbers, blank, follows_from, given_values, is_needed_among, is_start, item_at, shown_values,
  shows,
}
import ../../proofs/probes { reading }
import ../../proofs/sums
import ../basis { Basis }
import ../deductions { Deductions }
import ./clues
import ./levers { is_recipe, picked, readings_of, row_with }

pub spec fn is_full_recipe(known: Deductions, number: Int, probe: [Int]) -> Bool {
  opaque

  known.recipes.get(number) is some(recipe)
    and probe.size == known.kept.size
    and every at in 0..probe.size { probe[at] == item_at(recipe, at) }
}

proof fn full_recipe_reads_clue(known: Deductions, number: Int, probe: [Int], row: Numbers) {
  spec puzzle = known.puzzle

  require is_full_recipe(known, number, probe), is_start(puzzle, row.items)

  spec shown = shown_values(puzzle, row.items)
  spec given = given_values(puzzle)
  claim reading(probe, picked(shown, known.kept), known.basis.prime) == item_at(shown, number)
  claim reading(probe, picked(given, known.kept), known.basis.prime) == item_at(given, number)

  recipe = known.recipes[number]
  clues.pattern_obeys(puzzle, number, recipe, known.kept, row)
  zeros_add_nothing(probe, recipe, picked(shown, known.kept), known.basis.prime)
  zeros_add_nothing(probe, recipe, picked(given, known.kept), known.basis.prime)
}

proof fn zeros_add_nothing(long: [Int], short: [Int], row: [Int], prime: Int) {
  require short.size <= long.size, every at in 0..long.size { long[at] == item_at(short, at) }
  claim reading(long, row, prime) == reading(short, row, prime)

  sums.only_terms_between(long, 0, short.size, k => item_at(row, k))
}

// The basis has a pivot for each chosen clue, whose probe is that clue's full recipe.
pub spec fn holds_recipes(seen: Basis, known: Deductions, chosen: [Int]) -> Bool {
  seen.width == known.kept.size
    and seen.prime == known.basis.prime
    and seen.pivots.size == chosen.size
    and every at in 0..chosen.size {
      0 <= chosen[at] < known.recipes.size
        and is_full_recipe(known, chosen[at], seen.pivots[at].probe)
    }
}

proof fn pivots_read_chosen_clues(seen: Basis, known: Deductions, chosen: [Int], row: Numbers) {
  require holds_recipes(seen, known, chosen), is_start(known.puzzle, row.items)

  spec shown = shown_values(known.puzzle, row.items)
  spec given = given_values(known.puzzle)
  claim every at in 0..chosen.size {
    readings_of(seen, picked(shown, known.kept))[at] == item_at(shown, chosen[at])
      and readings_of(seen, picked(given, known.kept))[at] == item_at(given, chosen[at])
  } by {
    full_recipe_reads_clue(known, chosen[at], seen.pivots[at].probe, row)
  }
}

pub proof fn dropped_clue_follows(
  seen: Basis,
  known: Deductions,
  chosen: [Int],
  number: Int,
  probe: [Int],
  recipe: [Int],
) {
  spec puzzle = known.puzzle

  require holds_recipes(seen, known, chosen), is_full_recipe(known, number, probe)
  require is_recipe(seen, probe, recipe)

  claim follows_from(puzzle, chosen, number)

  prove every row: Numbers {
    if is_start(puzzle, row.items) and (every other in chosen { shows(puzzle, row.items, other) }) {
      shows(puzzle, row.items, number)
    }
  } by {
    shown = picked(shown_values(puzzle, row.items), known.kept)
    given = picked(given_values(puzzle), known.kept)
    pivots_read_chosen_clues(seen, known, chosen, row)

    // The pivots can't tell the row's cells from the given values, so neither can this recipe.
    prove readings_of(seen, shown) == readings_of(seen, given)
    levers.recipe_reads(seen, probe, recipe, shown)
    levers.recipe_reads(seen, probe, recipe, given)
    full_recipe_reads_clue(known, number, probe, row)
  }
}

// One basis gives the kept clues' cells that make just this chosen clue wrong, and the other gives
// a starting row with those cells.
pub proof fn chosen_clue_is_needed(seen: Basis, known: Deductions, chosen: [Int], at: Int) {
  require holds_recipes(seen, known, chosen), 0 <= at < chosen.size
  claim is_needed_among(known.puzzle, chosen, chosen[at])

  (puzzle, given) = (known.puzzle, picked(given_values(known.puzzle), chosen))
  readings = given.with_item_at(at, Int(given[at] == 0))
  cells = row_with(seen, readings, blank(seen.free.size))
  levers.row_has_both(seen, readings, blank(seen.free.size))
  row = Numbers { items: row_with(known.basis, cells, blank(known.basis.free.size)) }
  levers.row_has_both(known.basis, cells, blank(known.basis.free.size))
  clues.pivots_read_kept_clues(known, row.items)
  pivots_read_chosen_clues(seen, known, chosen, row)

  // The row shows every chosen clue but this one.
  prove every k in 0..chosen.size { shows(puzzle, row.items, chosen[k]) == (k != at) }
}
