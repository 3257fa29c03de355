// Goes through a puzzle's clues in order, and works out which ones follow from which.

import ./ancestry { Check }
import ./basis { Basis }
import ./modular
import ./puzzle { Puzzle }

// What's known from the puzzle's first few clues, which agree.
pub type Deductions {
  pub readonly puzzle: Puzzle,

  // The numbers of the clues that those before them don't force. The basis has a pivot for each.
  pub readonly kept: List<Int>,
  pub readonly basis: Basis,

  // For each clue so far, the weights that make its cell from those of the clues kept up to it.
  pub readonly recipes: List<List<Int>>,
}

pub fn Deductions.new(puzzle: Puzzle) -> Deductions {
  Deductions { puzzle, kept: [], basis: Basis.new(puzzle.width, puzzle.rule.prime), recipes: [] }
}

// If the next clue can't hold along with those so far, this returns a check and doesn't add it.
pub fn Deductions.add_next_clue(edit self) -> Check? {
  number = @recipes.size
  clue = @puzzle.clues[number]
  recipe = @basis.add(@puzzle.probe(clue.generation.magnitude, clue.position))
  if recipe.size > @kept.size {
    @kept.push(number)
  } else if modular.dot(recipe, @kept_values(), @basis.prime) != clue.value {
    return @check_against(number, recipe)
  }

  @recipes.push(recipe)
  none
}

// Returns the row that shows the clues so far, and has the choices in its free cells.
pub fn Deductions.solution(self, choices: [Int]) -> List<Int> {
  @basis.solve(@kept_values(), choices)
}

// Returns true if the other clues don't force this one. If another's recipe uses a kept clue, that
// recipe can be turned around to give the kept one.
pub fn Deductions.is_needed(self, number: Int) -> Bool {
  at = @kept.find(number) else return false
  @recipes[number + 1..].all(recipe => recipe[at] == 0)
}

fn Deductions.kept_values(self) -> List<Int> { @kept.map(number => @puzzle.clues[number].value) }

// The check takes what the recipe makes of the kept clues away from this clue.
fn Deductions.check_against(self, number: Int, recipe: [Int]) -> Check {
  var weights = List.filled(@puzzle.clues.size, 0)
  for at, kept in @kept { weights[kept] = modular.negative(recipe[at], @basis.prime) }
  weights[number] = 1
  Check.new(weights, @basis.prime)
}
