// Makes rows and takes single steps, for rows that are known to hold remainders.

import ./additive { Rule }
import ./meaning { after, are_remainders, cell, next, rem, weighted_sum }
import ./modular
import ./proofs/rows { mix }
import ./proofs/sums

// Returns a row of zeros, apart from a 1 at that place, counting from the start.
pub fn lone_one(width: Int, place: Int) -> List<Int> {
  proved require width >= 0
  claim result == rows.lone_one(width, place)

  List.filled_by(width, at => Int(at == place))
}

pub fn step(rule: Rule, row: [Int]) -> List<Int> {
  proved require are_remainders(row, rule.prime)
  claim result == next(rule, row)

  middle = rule.weights.size / 2
  var totals = List.filled(row.size, 0)
  for at, weight in rule.weights {
    // Each weight is applied to the whole row before the next, so that the work is vectorized.
    invariant every place in 0..row.size { totals[place] == total_so_far(rule, row, place, at) }

    add_neighbors(edit totals, weight, row, at - middle, rule)
    prove every place in 0..row.size {
      totals[place] == total_so_far(rule, row, place, at + 1)
    } by {
      sums.next_term(rule.weights, at, k => cell(rule, row, place + k - middle), rule.prime)
    }
  }

  totals
}

spec fn total_so_far(rule: Rule, row: [Int], place: Int, count: Int) -> Int {
  require 0 <= count <= rule.weights.size

  middle = rule.weights.size / 2
  rem(weighted_sum(rule.weights[..count], k => cell(rule, row, place + k - middle)), rule.prime)
}

// Returns weights[0] times the row, plus weights[1] times its next generation, and so on.
pub fn sum_of_generations(rule: Rule, row: [Int], weights: [Int]) -> List<Int> {
  proved require are_remainders(weights, rule.prime), are_remainders(row, rule.prime)
  claim result == mix(rule, row, weights)

  var total = List.filled(row.size, 0), current = copy row
  for at, weight in weights {
    invariant total == mix(rule, row, weights[..at]) and current == after(rule, row, at)

    modular.add_multiple(edit total, weight, current, rule.prime)
    current = step(rule, current)
  }

  total
}

// Adds to each total `weight` times the cell that's `offset` places to its right in the row.
pub fn add_neighbors(edit totals: [Int], weight: Int, row: [Int], offset: Int, rule: Rule) {
  require totals.size == row.size
  proved require 0 <= weight < rule.prime
  proved require are_remainders(totals, rule.prime), are_remainders(row, rule.prime)
  claim every at in 0..row.size {
    totals[at] == rem((old totals)[at] + weight * cell(rule, row, at + offset), rule.prime)
  }

  width = row.size
  if weight == 0 or width == 0 { return }
  match rule.ends {
    :fixed => add_overlap(edit totals, weight, row, offset, rule.prime)
    :wrapping => {
      turn = offset.floor_mod(width)
      add_overlap(edit totals, weight, row, turn, rule.prime)
      add_overlap(edit totals, weight, row, turn - width, rule.prime)
    }
  }
}

// The same, but only for the neighbors that are inside the row.
fn add_overlap(edit totals: [Int], weight: Int, row: [Int], offset: Int, prime: Int) {
  require totals.size == row.size
  proved require 0 <= weight < prime
  proved require are_remainders(totals, prime), are_remainders(row, prime)
  claim every at in 0..row.size {
    totals[at]
      == if 0 <= at + offset < row.size {
        rem((old totals)[at] + weight * row[at + offset], prime)
      } else {
        (old totals)[at]
      }
  }

  if not (-row.size < offset < row.size) { return }
  (from, to) = (max(0, -offset), min(row.size, row.size - offset))
  modular.add_multiple(edit totals[from..to], weight, row[from + offset..to + offset], prime)
}
