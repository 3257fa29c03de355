// Single steps, for rows that are known to hold remainders.

import ./additive { Ends, Rule }
import ./modular

pub fn step(rule: Rule, row: [Int]) -> List<Int> {
  var next = List.filled(row.size, 0)
  for at, weight in rule.weights {
    add_neighbors(edit next, weight, row, at - rule.weights.size / 2, rule)
  }

  next
}

// Returns weights[0] times the row, plus weights[1] times its next generation, and so on.
pub fn sum_of_generations(rule: Rule, row: [Int], weights: [Int]) -> List<Int> {
  var total = List.filled(row.size, 0), current = copy row
  for weight in weights {
    modular.add_multiple(edit total, weight, current, rule.prime)
    current = step(rule, current)
  }

  total
}

// Adds to each total `weight` times the cell that's `offset` places to its right in the row.
pub fn add_neighbors(edit totals: [Int], weight: Int, row: [Int], offset: Int, rule: Rule) {
  width = row.size
  if weight == 0 or width == 0 { return }
  match rule.ends {
    :fixed => add_overlap(edit totals, weight, row, offset, rule.prime)
    :wrapping => {
      turn = offset.floor_mod(width)
      add_overlap(edit totals, weight, row, turn, rule.prime)
      add_overlap(edit totals, weight, row, turn - width, rule.prime)
    }
  }
}

// The same, but only for the neighbors that are inside the row.
fn add_overlap(edit totals: [Int], weight: Int, row: [Int], offset: Int, prime: Int) {
  (from, to) = (max(0, -offset), min(row.size, row.size - offset))
  if from < to {
    modular.add_multiple(edit totals[from..to], weight, row[from + offset..to + offset], prime)
  }
}
