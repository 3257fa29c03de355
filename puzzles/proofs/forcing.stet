// Why a cell is forced just when the basis determines its probe.

import ../../meaning { Numbers, cell_of, is_forced, is_open, solves }
import ../../proofs/probes { reading }
import ../../proofs/rows { plus }
import ../deductions { Deductions }
import ./clues { probe_of_cell }
import ./levers { is_hidden, sees_nothing_new }

pub proof fn cell_is_forced_or_open(
  known: Deductions,
  example: [Int],
  generation: Int,
  position: Int,
) {
  spec puzzle = known.puzzle

  require known.recipes.size == puzzle.clues.size, solves(puzzle, example)
  require generation >= 0, 0 <= position < puzzle.width

  spec prime = puzzle.rule.prime
  spec probe = probe_of_cell(puzzle.rule, puzzle.width, generation, position)
  spec value = reading(probe, example, prime)
  claim if sees_nothing_new(known.basis, probe) {
    is_forced(puzzle, generation, position, value)
  } else {
    is_open(puzzle, generation, position)
  }

  unfold sees_nothing_new(known.basis, probe)
  clues.solution_has_kept_readings(known, example)
  clues.probe_reads_cell(puzzle, example, generation, position)
  if sees_nothing_new(known.basis, probe) {
    // Any solution differs from the example by a hidden row.
    prove every row: List<Int> {
      if solves(puzzle, row) { cell_of(puzzle, row, generation, position) == value }
    } by {
      gap = Numbers { items: plus(row, -1, example, prime) }
      levers.gap_is_hidden(known.basis, row, example)
      prove reading(probe, gap.items, prime) == 0
      probes.reading_of_sum(probe, row, -1, example, prime)
    }

    return
  }

  // Adding a hidden row to the example gives another solution.
  prove every hidden: Numbers {
    if hidden.items.size == puzzle.width
        and is_hidden(known.basis.pivots, hidden.items, prime)
        and reading(probe, hidden.items, prime) != 0 {
      is_open(puzzle, generation, position)
    }
  } by {
    (first, second) =
      (Numbers { items: example }, Numbers { items: plus(example, 1, hidden.items, prime) })
    levers.hidden_row_changes_no_reading(known.basis, example, 1, hidden.items)
    clues.kept_readings_are_enough(known, second.items)
    probes.reading_of_sum(probe, example, 1, hidden.items, prime)
    prove cell_of(puzzle, first.items, generation, position)
      != cell_of(puzzle, second.items, generation, position)
  }
}
