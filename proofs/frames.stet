// The row that some coordinates stand for. It's additive in them, and slides are the mover's steps.

import ../frame { Frame }
import ../meaning { after, are_remainders, blank, item_at, next, rem }
import ./lists { is_sum }
import ./rows { plus }
import ./sums

// Cells are ranked from the end that has the seeds. This turns a rank into a place, and back.
pub spec fn place_of(frame: Frame, rank: Int) -> Int {
  if frame.kind == :shift_left { frame.width - 1 - rank } else { rank }
}

// The weighted sum of the seeds, whose weights start at `from`.
pub spec fn seeds(frame: Frame, weights: [Int], from: Int) -> [Int] {
  opaque

  claim result.size == frame.width
  claim every at in 0..frame.width {
    result[at]
      == if place_of(frame, at) < frame.lanes {
        item_at(weights, from + place_of(frame, at))
      } else {
        0
      }
  }

  range_list(0, frame.width).map(at => if place_of(frame, at) < frame.lanes {
    item_at(weights, from + place_of(frame, at))
  } else {
    0
  })
}

// The row that the coordinates stand for, once those before `from` have been dropped.
pub spec fn row_from(frame: Frame, coordinates: [Int], from: Int) -> [Int] {
  decreases coordinates.size - from
  claim result.size == frame.width and are_remainders(result, frame.mover.prime)

  if from >= coordinates.size { return blank(frame.width) }
  moved = next(frame.mover, row_from(frame, coordinates, from + frame.lanes))
  plus(moved, 1, seeds(frame, coordinates, from), frame.mover.prime)
}

pub spec fn row_of(frame: Frame, coordinates: [Int]) -> [Int] { row_from(frame, coordinates, 0) }

// The recursion also holds past the last coordinate.
pub proof fn peel_seeds(frame: Frame, coordinates: [Int], from: Int) {
  spec moved = next(frame.mover, row_from(frame, coordinates, from + frame.lanes))
  claim row_from(frame, coordinates, from)
    == plus(moved, 1, seeds(frame, coordinates, from), frame.mover.prime)

  rows.blank_stays(frame.mover, frame.width, 1)
}

proof fn sum_from(
  frame: Frame,
  total: [Int],
  a: [Int],
  factor: Int,
  b: [Int],
  slide: Int,
  from: Int,
) {
  spec prime = frame.mover.prime

  require slide >= 0, is_sum(total, a, factor, b, slide, prime)
  decreases max(total.size, max(a.size, b.size + slide)) - from

  spec left = row_from(frame, total, from)
  spec right = plus(row_from(frame, a, from), factor, row_from(frame, b, from - slide), prime)
  claim left == right

  if from >= max(total.size, max(a.size, b.size + slide)) { return }
  later = from + frame.lanes
  (x, y) = (row_from(frame, a, later), row_from(frame, b, later - slide))
  sum_from(frame, total, a, factor, b, slide, later)
  rows.steps_are_additive(frame.mover, x, factor, y, 1)
  peel_seeds(frame, total, from)
  peel_seeds(frame, a, from)
  peel_seeds(frame, b, from - slide)
  prove every at in 0..frame.width { left[at] == right[at] } by {
    (u, v, w) =
      (seeds(frame, a, from)[at], seeds(frame, b, from - slide)[at], seeds(frame, total, from)[at])
    sums.same_remainder(u + factor * v, w, prime)
    sums.regroup_cell(next(frame.mover, x)[at], factor, next(frame.mover, y)[at], 1, u, v, w, prime)
  }
}

proof fn slides_are_steps(frame: Frame, coordinates: [Int], turns: Int) {
  require turns >= 0
  decreases turns
  claim row_from(frame, coordinates, -turns * frame.lanes)
    == after(frame.mover, row_of(frame, coordinates), turns)

  if turns > 0 { slides_are_steps(frame, coordinates, turns - 1) }
}

pub proof fn row_of_sum(frame: Frame, total: [Int], a: [Int], factor: Int, b: [Int], slide: Int) {
  spec prime = frame.mover.prime

  require slide >= 0, rem(slide, frame.lanes) == 0, is_sum(total, a, factor, b, slide, prime)

  spec moved = after(frame.mover, row_of(frame, b), slide / frame.lanes)
  claim row_of(frame, total) == plus(row_of(frame, a), factor, moved, prime)

  sum_from(frame, total, a, factor, b, slide, 0)
  slides_are_steps(frame, b, slide / frame.lanes)
}
