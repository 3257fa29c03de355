// Each index below a puzzle's count gives its own list of choices, and so its own solution.

import ../../meaning { digits_of }
import ../../proofs/digits { digits_give_number_back, number_gives_digits_back, number_of }
import ../solving { Solutions }
import ./clues
import ./levers { picked }

pub proof fn solutions_are_counted(solutions: Solutions) {
  spec known = solutions.deductions()
  spec prime = known.basis.prime
  spec freedom = known.basis.free.size
  spec count = prime.power(freedom)
  claim solutions.lists_each_row_once(count)

  // A solution's free cells are the digits of its index.
  prove every index in 0..count {
    solutions.is_solution(solutions.row_at(index))
      and number_of(picked(solutions.row_at(index), known.basis.free), prime) == index
  } by {
    clues.chosen_row_shows_clues(known, digits_of(index, prime, freedom))
    digits_give_number_back(index, prime, freedom)
  }

  prove every row: List<Int> {
    if solutions.is_solution(row) {
      any index in 0..count { solutions.row_at(index) == row }
    }
  } by {
    digits = picked(row, known.basis.free)
    clues.free_cells_choose_solution(known, row)
    number_gives_digits_back(digits, prime)
  }
}
