// Goes through a puzzle's clues in order, and works out which ones follow from which.

import ../check { Check }
import ../meaning {
  are_remainders, given_values, is_needed_among, is_prime_number, is_row, is_spare, makes_sense,
  rise_below, shows_first,
}
import ../modular
import ../proofs/lists { unit }
import ./basis { Basis }
import ./probing
import ./proofs/clues { explains, is_probe_for_clue, solution_for }
import ./proofs/levers { picked }
import ./proofs/refuting { is_broken, scattered }
import ./proofs/reordering { holds_recipes, is_full_recipe }
import ./proofs/trimming
import ./proofs/turns { are_distinct, trims }
import ./puzzle { Puzzle }

// What's known from the puzzle's first few clues, which agree.
pub type Deductions {
  pub readonly puzzle: Puzzle,

  // The numbers of the clues that those before them don't force. The basis has a pivot for each.
  pub readonly kept: List<Int>,
  pub readonly basis: Basis,

  // For each clue so far, the weights that make its cell from those of the clues kept up to it.
  pub readonly recipes: List<List<Int>>,
}
  claim makes_sense(@puzzle)
    and @basis.width == @puzzle.width
    and @basis.prime == @puzzle.rule.prime
  claim @recipes.size <= @puzzle.clues.size and rise_below(@kept, @recipes.size)
  claim @kept.size == @basis.pivots.size
  claim every at, number in @kept {
    is_probe_for_clue(@puzzle, number, @basis.pivots[at].probe) and @recipes[number] == unit(at)
  }
  claim every number, recipe in @recipes {
    are_remainders(recipe, @basis.prime) and explains(@puzzle, number, recipe, @kept)
  }
  claim every number, recipe in @recipes {
    every at in 0..@kept.size { (at < recipe.size) == (@kept[at] <= number) }
  }

internal fn Deductions.new(puzzle: Puzzle) -> Deductions {
  proved require makes_sense(puzzle)
  claim result.puzzle == puzzle and result.recipes.size == 0

  Deductions { puzzle, kept: [], basis: Basis.new(puzzle.width, puzzle.rule.prime), recipes: [] }
}

// If the next clue can't hold along with those so far, this returns a check and doesn't add it.
internal fn Deductions.add_next_clue(edit self) -> Check? {
  proved require @recipes.size < @puzzle.clues.size
  claim before modular.not_really_prime(modulus) { modulus == old @puzzle.rule.prime }
  claim @puzzle == old @puzzle
  claim if result is none { @recipes.size == old @recipes.size + 1 }
  claim if result is some(check) { check.settles(@puzzle) }

  number = @recipes.size
  clue = @puzzle.clues[number]
  probe = probing.find_probe(@puzzle.rule, @basis.width, clue.generation.magnitude, clue.position)
  prove is_probe_for_clue(@puzzle, number, probe)
  recipe = @basis.add(probe)
  proof if recipe.size == @kept.size { clues.recipe_is_obeyed(old self, number, probe, recipe) }

  if recipe.size > @kept.size {
    proof clues.kept_clue_explains_itself(@puzzle, number, @kept)
    prove every earlier in 0..number {
      explains(@puzzle, earlier, @recipes[earlier], @kept + [number])
    } by {
      clues.clue_stays_explained(@puzzle, earlier, @recipes[earlier], @kept, number)
    }

    @kept.push(number)
  } else if modular.dot(recipe, @kept_values(), @basis.prime) != clue.value {
    return @check_against(number, recipe)
  }

  @recipes.push(recipe)
  none
}

// Returns the row that shows the clues so far, and has the choices in its free cells.
internal fn Deductions.solution(self, choices: [Int]) -> List<Int> {
  proved require is_row(choices, @basis.free.size, @basis.prime)
  claim result == solution_for(self, choices) and shows_first(@puzzle, result, @recipes.size)
  claim picked(result, @basis.free) == choices

  proof clues.chosen_row_shows_clues(self, choices)
  @basis.solve(@kept_values(), choices)
}

// Returns true if the other clues don't force this one. If another's recipe uses a kept clue, that
// recipe can be turned around to give the kept one.
internal fn Deductions.is_needed(self, number: Int) -> Bool {
  proved require 0 <= number < @recipes.size == @puzzle.clues.size
  claim if is_prime_number(@basis.prime) { result != is_spare(@puzzle, number) }

  proof if is_prime_number(@basis.prime) { trimming.needed_clue_is_kept_and_unused(self, number) }
  at = @kept.find(number) else return false
  @recipes[number + 1..].all(recipe => recipe[at] == 0)
}

// Returns the clues that would have been kept, had they come in this order. The recipes depend on
// each other just as the clues' cells do, so they can stand in for the probes, and save the jumps.
internal fn Deductions.kept_in_order(self, order: [Int]) -> List<Int> {
  proved require are_distinct(order), every number in order { 0 <= number < @recipes.size }
  claim before modular.not_really_prime(modulus) { modulus == @puzzle.rule.prime }
  claim trims(result, @puzzle, order)
  claim every number in result { is_needed_among(@puzzle, result, number) }

  var chosen = List<Int>(), seen = Basis.new(@kept.size, @basis.prime)
  for turn, number in order {
    invariant holds_recipes(seen, self, chosen) and trims(chosen, @puzzle, order[..turn])

    spec before = chosen
    probe = @full_recipe(number)
    recipe = seen.add(probe)
    if recipe.size > chosen.size {
      chosen.push(number)
      proof reordering.chosen_clue_is_needed(seen, self, chosen, before.size)
      proof turns.clue_is_chosen(before, @puzzle, order[..turn], number)
    } else {
      proof reordering.dropped_clue_follows(seen, self, chosen, number, probe, recipe)
      proof turns.clue_is_dropped(chosen, @puzzle, order[..turn], number)
    }
  }

  // A clue is still needed once the later ones have been chosen too.
  prove every at, number in chosen { is_needed_among(@puzzle, chosen, number) } by {
    reordering.chosen_clue_is_needed(seen, self, chosen, at)
  }

  chosen
}

// A clue's recipe, with a 0 for each clue that was kept after it.
fn Deductions.full_recipe(self, number: Int) -> List<Int> {
  proved require 0 <= number < @recipes.size
  claim is_full_recipe(self, number, result) and is_row(result, @kept.size, @basis.prime)

  @recipes[number] + List.filled(@kept.size - @recipes[number].size, 0)
}

fn Deductions.kept_values(self) -> List<Int> {
  claim result == picked(given_values(@puzzle), @kept) and are_remainders(result, @basis.prime)

  @kept.map(number => @puzzle.clues[number].value)
}

// The check takes what the recipe makes of the kept clues away from this clue.
fn Deductions.check_against(self, number: Int, recipe: [Int]) -> Check {
  proved require number == @recipes.size, is_broken(self, recipe)
  claim result.settles(@puzzle)

  var weights = List.filled(@puzzle.clues.size, 0)
  for at, kept in @kept {
    // The kept clues before this one have their weights, and every other weight is 0.
    invariant weights == scattered(self, recipe, at)

    weights[kept] = modular.negative(recipe[at], @basis.prime)
  }

  weights[number] = 1
  proof {
    prove weights == refuting.weights_against(self, recipe)
    refuting.check_refutes(self, recipe)
    refuting.check_points_at_clue(self, recipe)
    if is_prime_number(@basis.prime) { refuting.check_needs_each_clue(self, recipe) }
  }

  Check.new(weights, @basis.prime)
}
