// Why splitting off the seeds, again and again, gives a row's coordinates.

import ../frame { Frame }
import ../meaning { are_remainders, item_at, next, rem, weighted_sum }
import ./frames { row_from, seeds }
import ./heights { carrying_weights, ranked }
import ./rows { plus }
import ./sums

// A row that begins with these cells.
pub spec fn padded(cells: [Int], width: Int) -> [Int] {
  opaque

  claim result.size == max(width, 0) and every at in 0..width { result[at] == item_at(cells, at) }

  range_list(0, width).map(at => item_at(cells, at))
}

// What cell `at` gets from the shorter row's cells after it, which are in `later`.
pub spec fn share_of(frame: Frame, later: [Int], at: Int) -> Int {
  opaque

  weighted_sum(carrying_weights(frame), k => if at + k < frame.lanes {
    0
  } else {
    item_at(later, k - 1)
  })
}

// What cell `at` was before the seeds were split off, given what's now there and after it.
pub spec fn unsplit(frame: Frame, now: Int, later: [Int], at: Int) -> Int {
  weight = if at < frame.lanes { 1 } else { item_at(carrying_weights(frame), 0) }
  rem(share_of(frame, later, at) + weight * now, frame.mover.prime)
}

pub proof fn share_is_dot(frame: Frame, cells: [Int], at: Int) {
  require 0 <= at < cells.size

  spec weights = carrying_weights(frame)
  spec from = max(at + 1, frame.lanes)
  spec to = min(at + weights.size, cells.size)
  claim share_of(frame, cells[at + 1..], at)
    == if from < to {
      weighted_sum(weights[from - at..to - at], k => item_at(cells[from..to], k))
    } else {
      0
    }

  later = cells[at + 1..]
  if from < to {
    sums.only_terms_between(weights, from - at, to - at, k => if at + k < frame.lanes {
      0
    } else {
      item_at(later, k - 1)
    })
  }
}

pub proof fn cell_is_unsplit(frame: Frame, before: Int, now: Int, later: [Int], at: Int) {
  spec prime = frame.mover.prime
  spec weight = if at < frame.lanes { 1 } else { item_at(carrying_weights(frame), 0) }

  require 0 <= before < prime
  require rem(now * weight, prime) == rem(before - rem(share_of(frame, later, at), prime), prime)

  claim unsplit(frame, now, later, at) == before

  share = share_of(frame, later, at)
  sums.rem_of_sum(before, -1, share, prime)
  sums.rem_of_sum(share, 1, now * weight, prime)
  sums.rem_of_sum(share, 1, before - share, prime)
}

proof fn unsplit_is_step(frame: Frame, cells: [Int], at: Int) {
  require frame.kind == :two_sided, frame.lanes < cells.size <= frame.width, 0 <= at < frame.width

  spec moved = next(frame.mover, padded(cells[frame.lanes..], frame.width))
  claim plus(moved, 1, seeds(frame, cells, 0), frame.mover.prime)[at]
    == if at < cells.size { unsplit(frame, cells[at], cells[at + 1..], at) } else { 0 }

  (weights, shorter) = (carrying_weights(frame), padded(cells[frame.lanes..], frame.width))
  prove ranked(frame, shorter) == shorter
  heights.step_by_rank(frame, shorter, at)
  if at >= cells.size { return }

  (later, own) = (cells[at + 1..], if at < frame.lanes { 0 } else { cells[at] })
  sums.first_term(weights, k => Int(k == 0))
  sums.items_add(
    weights,
    k => if at + k < frame.lanes { 0 } else { item_at(later, k - 1) },
    own,
    k => Int(k == 0),
  )
  sums.equal_items(
    weights,
    k => item_at(shorter, at + k - frame.lanes),
    k => (if at + k < frame.lanes { 0 } else { item_at(later, k - 1) }) + own * Int(k == 0),
  )
  prove moved[at] == rem(share_of(frame, later, at) + own * weights[0], frame.mover.prime)
  sums.rem_of_sum(
    share_of(frame, later, at) + own * weights[0],
    1,
    seeds(frame, cells, 0)[at],
    frame.mover.prime,
  )
}

// The first cells are coordinates already, and the rest are still cells of a shorter row.
pub spec fn partly_split(frame: Frame, cells: [Int], from: Int, done: Int) -> [Int] {
  require 0 <= from, 0 <= done <= cells.size
  decreases done - from

  if from >= done { return padded(cells[done..], frame.width) }
  moved = next(frame.mover, partly_split(frame, cells, from + frame.lanes, done))
  plus(moved, 1, seeds(frame, cells, from), frame.mover.prime)
}

pub spec fn is_split_of(frame: Frame, cells: [Int], before: [Int]) -> Bool {
  cells.size == before.size
    and every at in 0..cells.size { unsplit(frame, cells[at], cells[at + 1..], at) == before[at] }
}

pub proof fn split_keeps_row(frame: Frame, before: [Int], cells: [Int], done: Int, turns: Int) {
  spec from = done - turns * frame.lanes

  require frame.kind == :two_sided, turns >= 0, from >= 0, done + frame.lanes < frame.width
  require before.size == cells.size == frame.width, before[..done] == cells[..done]
  require is_split_of(frame, cells[done..], before[done..])
  decreases turns

  claim partly_split(frame, cells, from, done + frame.lanes)
    == partly_split(frame, before, from, done)

  if turns > 0 {
    split_keeps_row(frame, before, cells, done, turns - 1)
    return
  }

  rest = cells[done..]
  moved = next(frame.mover, padded(rest[frame.lanes..], frame.width))
  whole = plus(moved, 1, seeds(frame, rest, 0), frame.mover.prime)
  prove every at in 0..frame.width { whole[at] == padded(before[done..], frame.width)[at] } by {
    unsplit_is_step(frame, rest, at)
  }
}

// A row that's no longer than the seeds is its own coordinates.
pub proof fn splitting_ends(frame: Frame, cells: [Int], done: Int, turns: Int) {
  spec from = done - turns * frame.lanes

  require frame.kind == :two_sided, turns >= 0, from >= 0, done <= frame.width <= done + frame.lanes
  require cells.size == frame.width, are_remainders(cells, frame.mover.prime)
  decreases turns

  claim partly_split(frame, cells, from, done) == row_from(frame, cells, from)

  if turns > 0 {
    splitting_ends(frame, cells, done, turns - 1)
  } else {
    rows.blank_stays(frame.mover, frame.width, 1)
  }
}
