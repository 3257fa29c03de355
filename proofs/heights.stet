// A step of the mover makes a row exactly `lanes` cells higher, while there's room. So a row is as
// high as its coordinates are long, and it has just one list of them that fits in its width.

import ../frame { Frame }
import ../meaning {
  after, are_remainders, blank, cell, is_prime_number, item_at, next, rem, weighted_sum,
}
import ./frames { place_of, row_from, row_of }
import ./lists { length }
import ./primality
import ./rows
import ./sums

// The row's cells in order of rank. Doing this twice gives the row back.
pub spec fn ranked(frame: Frame, row: [Int]) -> [Int] {
  opaque

  claim result.size == frame.width
  claim every rank in 0..frame.width { result[rank] == item_at(row, place_of(frame, rank)) }

  range_list(0, frame.width).map(rank => item_at(row, place_of(frame, rank)))
}

// How many cells it takes to hold all of a row's nonzero ones, from the end that has the seeds.
pub spec fn height(frame: Frame, row: [Int]) -> Int { length(ranked(frame, row)) }

// The mover's weights, from the one that carries a cell furthest.
pub spec fn carrying_weights(frame: Frame) -> [Int] {
  weights = frame.mover.weights
  if frame.kind == :two_sided { weights[max(weights.size / 2 - frame.lanes, 0)..] } else { [1] }
}

pub proof fn step_by_rank(frame: Frame, row: [Int], rank: Int) {
  require frame.lanes < frame.width, row.size == frame.width, 0 <= rank < frame.width
  require height(frame, row) < frame.width

  spec cells = ranked(frame, row)
  claim next(frame.mover, row)[place_of(frame, rank)] == rem(
    weighted_sum(carrying_weights(frame), k => item_at(cells, rank + k - frame.lanes)),
    frame.mover.prime,
  )

  (mover, place) = (frame.mover, place_of(frame, rank))
  middle = mover.weights.size / 2
  if frame.kind == :two_sided {
    sums.only_terms_between(
      mover.weights,
      middle - frame.lanes,
      mover.weights.size,
      k => cell(mover, row, place + k - middle),
    )
    sums.equal_items(
      carrying_weights(frame),
      k => cell(mover, row, place + (k + (middle - frame.lanes)) - middle),
      k => item_at(cells, rank + k - frame.lanes),
    )
  } else {
    sums.one_term(
      mover.weights,
      if frame.kind == :shift_left { 2 } else { 0 },
      k => cell(mover, row, place + k - middle),
    )
    sums.one_term(carrying_weights(frame), 0, k => item_at(cells, rank + k - frame.lanes))
    sums.rem_ignores_multiples(-1, 1, frame.width)
    prove cells[frame.width - 1] == 0
  }
}

// Of the cells that a step could make nonzero, the highest comes from the row's highest alone.
pub proof fn step_near_top(frame: Frame, row: [Int], rank: Int) {
  require row.size == frame.width, height(frame, row) + frame.lanes - 1 <= rank < frame.width
  require 0 < height(frame, row)

  spec below = item_at(ranked(frame, row), rank - frame.lanes)
  claim next(frame.mover, row)[place_of(frame, rank)]
    == rem(carrying_weights(frame)[0] * below, frame.mover.prime)

  step_by_rank(frame, row, rank)
  sums.first_term(carrying_weights(frame), k => item_at(ranked(frame, row), rank + k - frame.lanes))
}

pub proof fn moves_raise(frame: Frame, row: [Int], moves: Int) {
  spec prime = frame.mover.prime
  spec top = height(frame, row) + moves * frame.lanes

  require is_prime_number(prime), row.size == frame.width, are_remainders(row, prime)
  require height(frame, row) > 0, moves >= 0, top <= frame.width
  decreases moves

  claim height(frame, after(frame.mover, row, moves)) == top

  if moves == 0 { return }
  (before, cells) =
    (after(frame.mover, row, moves - 1), ranked(frame, after(frame.mover, row, moves)))
  moves_raise(frame, row, moves - 1)
  prove every rank in top - 1..frame.width { (cells[rank] == 0) == (rank >= top) } by {
    step_near_top(frame, before, rank)
    primality.product_isnt_zero(
      carrying_weights(frame)[0],
      item_at(ranked(frame, before), rank - frame.lanes),
      prime,
    )
  }
}

pub proof fn only_blank_is_flat(frame: Frame, row: [Int]) {
  require row.size == frame.width
  claim (height(frame, row) == 0) == (row == blank(frame.width))

  prove every at in 0..frame.width { row[at] == ranked(frame, row)[place_of(frame, at)] }
}

pub proof fn height_is_length(frame: Frame, coordinates: [Int], from: Int) {
  spec prime = frame.mover.prime

  require is_prime_number(prime), are_remainders(coordinates, prime)
  require from >= 0, length(coordinates) - from <= frame.width
  decreases coordinates.size - from

  spec row = row_from(frame, coordinates, from)
  spec top = max(length(coordinates) - from, 0)
  claim height(frame, row) == top

  if from >= coordinates.size {
    only_blank_is_flat(frame, row)
    return
  }

  later = row_from(frame, coordinates, from + frame.lanes)
  height_is_length(frame, coordinates, from + frame.lanes)
  only_blank_is_flat(frame, later)
  rows.blank_stays(frame.mover, frame.width, 1)
  prove every rank in max(top - 1, 0)..frame.width {
    (ranked(frame, row)[rank] == 0) == (rank >= top)
  } by {
    if top > frame.lanes {
      step_near_top(frame, later, rank)
      primality.product_isnt_zero(
        carrying_weights(frame)[0],
        item_at(ranked(frame, later), rank - frame.lanes),
        prime,
      )
    }
  }

  lists.length_is(ranked(frame, row), top)
}

proof fn shifted_coordinates(frame: Frame, coordinates: [Int], from: Int) {
  require frame.kind != :two_sided
  require coordinates.size == frame.width, are_remainders(coordinates, frame.mover.prime), from >= 0
  decreases coordinates.size - from

  spec cells = ranked(frame, row_from(frame, coordinates, from))
  claim every rank in 0..frame.width { cells[rank] == item_at(coordinates, from + rank) }

  if from >= coordinates.size { return }
  later = row_from(frame, coordinates, from + frame.lanes)
  shifted_coordinates(frame, coordinates, from + frame.lanes)
  rows.blank_stays(frame.mover, frame.width, 1)
  prove every rank in 0..frame.width { cells[rank] == item_at(coordinates, from + rank) } by {
    if frame.lanes < frame.width {
      step_by_rank(frame, later, rank)
      sums.one_term(
        carrying_weights(frame),
        0,
        k => item_at(ranked(frame, later), rank + k - frame.lanes),
      )
    }
  }
}

// With a plain shift, the coordinates are just the cells in order of rank.
pub proof fn ranked_cells_are_coordinates(frame: Frame, row: [Int]) {
  require frame.kind != :two_sided, row.size == frame.width, are_remainders(row, frame.mover.prime)

  spec cells = if frame.kind == :shift_left { row.reversed() } else { row }
  claim row_of(frame, cells) == row

  shifted_coordinates(frame, cells, 0)
}
