// Any one kept clue's cell can be changed while the others stay. So none of them follows from the
// rest, unless some other clue's recipe uses it.

import ../../meaning {
  Numbers, blank, follows_from_earlier, given_values, have_same_solutions, is_needed_among,
  is_prime_number, is_spare, is_start, is_trimmed_list, item_at, shown_values, shows, shows_others,
  solves,
}
import ../../proofs/probes
import ../deductions { Deductions }
import ./clues
import ./levers { picked, row_with }

// A row that shows the kept clues, except that it has this value for the one that's `at` among
// them.
pub spec fn rival(known: Deductions, at: Int, value: Int) -> Numbers {
  require 0 <= at < known.kept.size

  readings = picked(given_values(known.puzzle), known.kept).with_item_at(at, value)
  Numbers { items: row_with(known.basis, readings, blank(known.basis.free.size)) }
}

pub proof fn rival_has_its_values(known: Deductions, at: Int, value: Int) {
  require 0 <= at < known.kept.size, 0 <= value < known.basis.prime

  spec puzzle = known.puzzle
  spec row = rival(known, at, value).items
  spec readings = picked(given_values(puzzle), known.kept).with_item_at(at, value)
  claim is_start(puzzle, row) and picked(shown_values(puzzle, row), known.kept) == readings
  claim every k, kept in known.kept {
    if k == at { shown_values(puzzle, row)[kept] == value } else { shows(puzzle, row, kept) }
  }

  levers.row_has_both(known.basis, readings, blank(known.basis.free.size))
  clues.pivots_read_kept_clues(known, row)
}

// No later clue's recipe uses this kept clue.
spec fn is_unused(known: Deductions, at: Int) -> Bool {
  require 0 <= at < known.kept.size

  every later in known.kept[at] + 1..known.recipes.size { item_at(known.recipes[later], at) == 0 }
}

pub proof fn kept_clue_is_needed(known: Deductions, at: Int) {
  require 0 <= at < known.kept.size

  spec puzzle = known.puzzle
  spec number = known.kept[at]
  claim not follows_from_earlier(puzzle, number) and is_needed_among(puzzle, known.kept, number)
  claim if known.recipes.size == puzzle.clues.size and is_unused(known, at) {
    not is_spare(puzzle, number)
  }

  wrong = Int(given_values(puzzle)[number] == 0)
  row = rival(known, at, wrong)
  rival_has_its_values(known, at, wrong)
  prove every other in 0..known.recipes.size {
    if other < number or other > number and is_unused(known, at) { shows(puzzle, row.items, other) }
  } by {
    clues.recipe_forces_clue(known, other, row.items)
  }
}

pub proof fn kept_clues_are_trimmed(known: Deductions) {
  spec puzzle = known.puzzle

  require known.recipes.size == puzzle.clues.size

  claim is_trimmed_list(known.kept, puzzle) and have_same_solutions(known.kept, puzzle)
  claim every number in known.kept { is_needed_among(puzzle, known.kept, number) }

  prove every at, number in known.kept {
    not follows_from_earlier(puzzle, number) and is_needed_among(puzzle, known.kept, number)
  } by {
    kept_clue_is_needed(known, at)
  }

  prove every number in 0..puzzle.clues.size {
    if not known.kept.has(number) { follows_from_earlier(puzzle, number) }
  }

  prove every row: List<Int> {
    if is_start(puzzle, row) and (every number in known.kept { shows(puzzle, row, number) }) {
      solves(puzzle, row)
    }
  } by {
    prove every number in 0..puzzle.clues.size { shows(puzzle, row, number) } by {
      clues.recipe_forces_clue(known, number, row)
    }
  }
}

// If a recipe uses a kept clue, then that clue follows from the recipe's and the other kept ones.
proof fn recipe_turns_around(known: Deductions, at: Int, user: Int, row: Numbers) {
  spec puzzle = known.puzzle
  spec prime = puzzle.rule.prime

  require is_prime_number(prime), 0 <= at < known.kept.size, 0 <= user < known.recipes.size
  require item_at(known.recipes[user], at) != 0
  require is_start(puzzle, row.items), shows(puzzle, row.items, user)
  require every k, kept in known.kept { k == at or shows(puzzle, row.items, kept) }

  claim shows(puzzle, row.items, known.kept[at])

  recipe = known.recipes[user]
  given = picked(given_values(puzzle), known.kept)
  shown = picked(shown_values(puzzle, row.items), known.kept)
  clues.pattern_obeys(puzzle, user, recipe, known.kept, row)
  prove shown == given.with_item_at(at, shown[at])
  probes.change_is_seen(recipe, given, at, shown[at], prime)
}

pub proof fn needed_clue_is_kept_and_unused(known: Deductions, number: Int) {
  spec puzzle = known.puzzle

  require is_prime_number(puzzle.rule.prime), 0 <= number < known.recipes.size == puzzle.clues.size

  claim is_spare(puzzle, number) != (known.kept.find(number) is some(at) and is_unused(known, at))

  if known.kept.find(number) is some(at) {
    kept_clue_is_needed(known, at)
    prove every user in number + 1..known.recipes.size {
      if item_at(known.recipes[user], at) != 0 { is_spare(puzzle, number) }
    } by {
      prove every row: Numbers {
        if shows_others(puzzle, row.items, number) { shows(puzzle, row.items, number) }
      } by {
        recipe_turns_around(known, at, user, row)
      }
    }
  }
}
